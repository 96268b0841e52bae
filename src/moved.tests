// Runs the real main on a game that has a link in place of a folder.
import unix { FileControl }
import server/scenarios { kill, main_host, read_file, remove_file, run_command, write_file }
import ./games { CommandLine, add_dlc, earlier_record, with_game }
import ./machine {
  Arrival, error_of, expect_refusal, holds_mods, interrupt, interrupt_anywhere, move_and_link,
  move_back, moved_message, output_of, remove, tree, visible_game,
}

const surveying_commands: List<CommandLine> = [:restore, :deploy_retro, :status, :preview, :report]

test "a folder that's moved and linked back is refused until it's in its place" with scenarios {
  with_game(() => {
    write_file("mods/Sharp/Extra/deep/a.txt", "sharp a")
    original = tree("game")
    _ = output_of("deploy game mods both")

    // The second displaced no original.
    folder = each("Data", "Extra/deep", ".modlayer/originals", ".modlayer/originals/Data")
    to = each("elsewhere", "game/Data2")
    move_and_link("game/{folder}", to, "game/{folder}", "/here/{to}")
    before = tree(".")
    for command in surveying_commands { expect_refusal(command.arguments, moved_message(folder)) }
    expect_refusal("drop game Retro", moved_message(folder))
    expect output_of("recover game") == "There's no switch to finish.\n"
    expect tree(".") == before

    move_back("game/{folder}", to, "game/{folder}")
    _ = output_of("restore game")
    expect tree("game") == original
  })
}

table MovedFolder | path: Str {
  overridden      | "Data"
  made            | "Data/Trees"
  added_to        | "Dlc"
  made_in_added   | "Dlc/New"
  untouched       | "Saves"
}

table LinkTarget | path: Str {
  the_folder     | "/here/elsewhere"
  nothing        | "nothing"
  a_file         | "/here/both"
  a_mod          | "/here/mods/Retro"
}

type Switching = CommandLine where it is :restore | :deploy_retro | :deploy_both

test "whenever a folder is moved and linked back, the original game can still be had" (
  killed: Switching,
  killed_at: u8,
  folder: MovedFolder,
  target: LinkTarget,
  changes_case: Bool,
) with scenarios {
  with_game(() => {
    add_dlc()
    write_file("game/Saves/1", "saved")
    original = tree("game")
    _ = output_of("deploy game mods sharp")
    _ = interrupt(killed.arguments, Int(killed_at) + 1, kill)
    if not visible_game().has("{folder.path}/") { return }

    has_mods = holds_mods(folder.path)
    is_half_made = output_of("status game").contains("is half made")
    (parent, name) = (names.parent_of(folder.path), names.last_name_of(folder.path))
    link = if changes_case { names.join(parent, name.upper_ascii()) } else { "{folder.path}" }
    move_and_link("game/{folder.path}", "elsewhere", "game/{link}", target.path)

    before = tree(".")
    var commands = copy surveying_commands
    if is_half_made { commands.push(:recover) }
    for command in commands {
      if folder is :untouched {
        _ = output_of(command.arguments)
      } else if has_mods {
        expect error_of(command.arguments) == moved_message(link)
      } else {
        _ = run_command(command.arguments)
      }
    }

    if has_mods { expect tree(".") == before }
    move_back("game/{folder.path}", "elsewhere", "game/{link}")
    _ = output_of("restore game")
    expect tree("game") == original
  })
}

test "a store that's moved and linked back is refused" with scenarios {
  with_game(() => {
    _ = output_of("deploy game mods both")
    move_and_link("game/.modlayer", "elsewhere", "game/.modlayer", "/here/elsewhere")
    for command in surveying_commands {
      expect_refusal(command.arguments, moved_message(".modlayer"))
    }
  })
}

test "a stored link that an update made a folder doesn't hinder a recovery" with scenarios {
  with_game(() => {
    Arrival.link.land_at("game", "Music")
    write_file("mods/Retro/Music", "retro music")
    write_file("mods/Sharp/Music/theme.ogg", "sharp theme")
    _ = output_of("deploy game mods retro")
    remove("game/Music")
    Arrival.full_folder.land_at("game", "Music")
    landed = tree("game/Music")
    _ = interrupt_anywhere("deploy game mods sharp", kill)

    _ = output_of("restore game")
    expect tree("game/Music") == landed
  })
}

test "even a link with modlayer's mark can't stand in for a folder" with scenarios {
  with_game(() => {
    _ = output_of("deploy game mods both")
    folder = each("Data", "Data/Trees")
    move_and_link("game/{folder}", "elsewhere", "game/{folder}", "elsewhere")
    main_host().run_function(() => {
      game = io.Folder.open_to_edit("game")
      game.remove(folder)
      game.with_parent(folder, (parent, name) => {
        expect FileControl.any_link_in("/./././here/elsewhere", parent.handle, name) is :done
      })
    })

    expect_refusal("restore game", moved_message(folder))

    // Only an original that was stored from it shows this without the record.
    remove_file("game/.modlayer/record.json")
    if folder == "Data" { expect_refusal("restore game", moved_message(folder)) }
  })
}

test "of two folders that differ in case, only the one with mods has to stay" with scenarios {
  with_game(() => {
    add_dlc()
    write_file("game/DLC/other", "game other")
    _ = output_of("deploy game mods retro")
    folder = each("Dlc", "DLC")
    has_mods = holds_mods(folder)
    move_and_link("game/{folder}", "elsewhere", "game/{folder}", "/here/elsewhere")
    if has_mods {
      expect_refusal("restore game", moved_message(folder))
    } else {
      _ = output_of("restore game")
    }
  })
}

test "a link beside a folder that a switch removes doesn't hinder its recovery" with scenarios {
  with_game(() => {
    _ = output_of("deploy game mods sharp")
    Arrival.link.land_at("game", "Data/TREES")
    _ = interrupt_anywhere("restore game", kill)

    _ = output_of("restore game")
    expect tree("game/Data") == ["Sea.dds = game sea", "Sky.dds = game sky", "TREES -> (nothing)"]
  })
}

test "an update's file that a killed switch was holding waits for its folder" with scenarios {
  with_game(() => {
    write_file("game/.modlayer/outgoing/Data/Sun.dds", "new sun")
    move_and_link("game/Data", "elsewhere", "game/Data", "/here/elsewhere")
    expect_refusal(each("recover game", "restore game"), moved_message("Data"))

    move_back("game/Data", "elsewhere", "game/Data")
    _ = output_of("recover game")
    expect read_file("game/Data/Sun.dds") == "new sun"
  })
}

test "a moved folder is noticed in a game that an earlier build deployed" with scenarios {
  with_game(() => {
    _ = output_of("deploy game mods sharp")
    restoring = `{"goal":{},"made_folders":["data/trees"],"is_finished":false}`
    write_file("game/.modlayer/record.json", each(earlier_record, restoring))
    move_and_link("game/Data/Trees", "elsewhere", "game/Data/Trees", "/here/elsewhere")
    expect_refusal("restore game", moved_message("Data/Trees"))

    move_back("game/Data/Trees", "elsewhere", "game/Data/Trees")
    Arrival.link.land_at("game", "Data/TREES")
    _ = output_of("restore game")
  })
}
