// These tests run the real main on a simulated machine.
import system
import unix { FileControl }
import server/scenarios {
  check_concurrent, kill, main_host, read_file, remove_file, run_command, write_file,
}
import ./games { CommandLine, add_dlc, prepare_busy_switch, report_of_both, with_both, with_game }
import ./machine {
  Arrival, change_advice, error_of, expect_refusal, holds_mods, interrupt, interrupt_anywhere,
  move_and_link, move_back, moved_message, output_of, remove, rename, symlink, tree, update,
  visible_game,
}
import ./names

test "the report shows who overrides whom" with scenarios {
  with_game(() => {
    expect output_of("report game mods both") == report_of_both
    expect output_of("report game mods none") == "No mods are enabled.\n"
  })
}

test "the list may spell a mod in any case" with scenarios {
  with_game(() => {
    write_file("list", "SHARP\nretro")
    expect output_of("report game mods list") == report_of_both

    write_file("mods/sharp/other", "")
    expect output_of("report game mods both") == report_of_both
    expect_refusal(
      "report game mods list",
      `"SHARP": several mods have this name, in different cases`,
    )
  })
}

test "a missing or unsafe mod is refused" with scenarios {
  with_game(() => {
    write_file("list", "Blurry")
    expect_refusal("report game mods list", `"Blurry": there's no such mod`)

    write_file("mods/Retro/.ModLayer/record.json", "")
    expect_refusal("report game mods retro", `"Retro/.ModLayer": this name is modlayer's own`)

    symlink("/etc/passwd", "mods/Sharp/a.ini")
    expect_refusal(
      "report game mods sharp",
      `"Sharp/a.ini": a mod may hold only regular files and folders`,
    )
  })
}

test "a mod's names can't send codes to the terminal" with scenarios {
  with_game(() => {
    name = "wipe\u{1b}[2J"
    write_file("mods/Retro/{name}", "")
    write_file("game/{name}", "")
    output = output_of(each("report game mods retro", "preview game mods retro"))
    expect output.contains("wipe") and not output.has(0x1b)
  })
}

test "a wrong command line exits with 2" with scenarios {
  with_game(() => {
    expect run_command(each("", "report game", "dance")).exit_code == 2
  })
}

test "mods are deployed, switched and removed without a trace" with scenarios {
  with_game(() => {
    (original, mods) = (tree("game"), tree("mods"))
    expect output_of("deploy game mods retro")
      == "Links: 2 made, 0 removed. Originals: 2 stored, 0 put back.\nDeployed: Retro\n"
    expect output_of("deploy game mods both")
      == "Links: 2 made, 1 removed. Originals: 0 stored, 0 put back.\nDeployed: Sharp > Retro\n"
    expect visible_game() == with_both
    expect output_of("report game mods both") == report_of_both

    expect output_of(each("restore game", "deploy game mods none"))
      == "Links: 0 made, 3 removed. Originals: 0 stored, 2 put back.\nNo mods are deployed.\n"
    expect tree("game") == original and tree("mods") == mods
  })
}

test "a refused switch changes nothing" with scenarios {
  with_game(() => {
    _ = output_of("deploy game mods retro")
    write_file("mods/Sharp/Game.exe/x", "")
    expect_refusal(
      "deploy game mods both",
      `"game.exe" is a file, but Sharp/Game.exe/x needs a folder there`,
    )
    expect_refusal(
      each("deploy game game/Data none", "deploy mods/Retro mods retro"),
      "neither the game's folder nor the mods folder may be inside the other",
    )
  })
}

test "a refusal names the files or the line at fault" with scenarios {
  with_game(() => {
    (path, contents, message) = each(
      (
        "game/GAME.EXE",
        "",
        `the game has both GAME.EXE and game.exe, so it's unclear which one a mod overrides`,
      ),
      (
        "mods/Retro/GAME.exe",
        "",
        `the mod Retro has both GAME.exe and Game.exe, which differ only in case`,
      ),
      ("retro", "Retro\n-RETRO", "line 2 of the list: this mod is already in the list"),
      (
        "game/Data/.modlayer/record.json",
        "",
        `"Data/.modlayer" is another deployment's; restore that one, and if this remains, move it out`,
      ),
    )
    write_file("mods/Retro/Game.exe", "")
    write_file(path, contents)
    expect_refusal("deploy game mods retro", message)
  })
}

test "two commands at once act as if one ran after the other" with scenarios {
  with_game(() => {
    _ = output_of("deploy game mods retro")
    commands = [CommandLine.deploy_sharp, :restore, :recover, :drop_retro, :report]
    check_concurrent(each(commands).arguments, each(commands).arguments)
  })
}

test "two drops at once both take effect" with scenarios {
  with_game(() => {
    _ = output_of("deploy game mods both")
    check_concurrent("drop game Sharp", "drop game Retro")
  })
}

test "an update that comes in the middle of a switch is kept" with scenarios {
  with_game(() => {
    prepare_busy_switch()
    path = each("Data/Sea.dds", "Data/Sky.dds", "game.exe", "Music/theme.ogg")
    updated = interrupt_anywhere("deploy game mods sharp", () => update(path, "newest"))
    if updated is none { update(path, "newest") }

    _ = output_of("restore game")
    expect visible_game().has("{path} = newest")
  })
}

test "a preview lists the steps, and takes none" with scenarios {
  with_game(() => {
    expect output_of("preview game mods none") == "Nothing needs to change.\n"
    prepare_busy_switch()
    before = tree("game")
    expect output_of("preview game mods sharp") == """
      set aside the older original of Data/Sky.dds
      unlink Data/Sea.dds
      unlink Music/theme.ogg
      remove Music/
      make Data/Trees/
      store Data/Sky.dds
      store game.exe
      put back Data/Sea.dds
      link game.exe -> /here/mods/Sharp/GAME.EXE
      link Data/Trees/oak.nif -> /here/mods/Sharp/data/Trees/oak.nif
      link Data/Sky.dds -> /here/mods/Sharp/data/sky.DDS

      """
    expect tree("game") == before
  })
}

test "the status shows the mods, and what an update has undone" with scenarios {
  with_game(() => {
    expect output_of("status game") == "No mods are deployed.\n"
    _ = output_of("deploy game mods both")
    expect output_of("status game") == "Deployed: Sharp > Retro\n"

    update("Data/Sea.dds", "new sea")
    expect output_of("status game") == """
      Deployed: Sharp > Retro
      The game has changed since. Deploying again would:
        set aside the older original of Data/Sea.dds
        store Data/Sea.dds
        link Data/Sea.dds -> /here/mods/Retro/DATA/SEA.DDS

      """

    _ = output_of("restore game")
    expect output_of("status game") == "No mods are deployed.\n"
  })
}

const surveying_commands: List<CommandLine> = [:restore, :deploy_retro, :status, :preview, :report]

test "a folder that's moved and linked back is refused until it's in its place" with scenarios {
  with_game(() => {
    write_file("mods/Sharp/Extra/deep/a.txt", "sharp a")
    original = tree("game")
    _ = output_of("deploy game mods both")

    // The second displaced no original.
    folder = each("Data", "Extra/deep", ".modlayer/originals", ".modlayer/originals/Data")
    to = each("elsewhere", "game/Data2")
    move_and_link("game/{folder}", to, "game/{folder}", "/here/{to}")
    before = tree(".")
    for command in surveying_commands { expect_refusal(command.arguments, moved_message(folder)) }
    expect_refusal("drop game Retro", moved_message(folder))
    expect output_of("recover game") == "There's no switch to finish.\n"
    expect tree(".") == before

    move_back("game/{folder}", to, "game/{folder}")
    _ = output_of("restore game")
    expect tree("game") == original
  })
}

table MovedFolder | path: Str {
  overridden      | "Data"
  made            | "Data/Trees"
  added_to        | "Dlc"
  made_in_added   | "Dlc/New"
  untouched       | "Saves"
}

table LinkTarget | path: Str {
  the_folder     | "/here/elsewhere"
  nothing        | "nothing"
  a_file         | "/here/both"
  a_mod          | "/here/mods/Retro"
}

type Switching = CommandLine where it is :restore | :deploy_retro | :deploy_both

test "whenever a folder is moved and linked back, the original game can still be had" (
  killed: Switching,
  killed_at: u8,
  folder: MovedFolder,
  target: LinkTarget,
  changes_case: Bool,
) with scenarios {
  with_game(() => {
    add_dlc()
    write_file("game/Saves/1", "saved")
    original = tree("game")
    _ = output_of("deploy game mods sharp")
    _ = interrupt(killed.arguments, Int(killed_at) + 1, kill)
    if not visible_game().has("{folder.path}/") { return }

    has_mods = holds_mods(folder.path)
    is_half_made = output_of("status game").contains("is half made")
    (parent, name) = (names.parent_of(folder.path), names.last_name_of(folder.path))
    link = if changes_case { names.join(parent, name.upper_ascii()) } else { "{folder.path}" }
    move_and_link("game/{folder.path}", "elsewhere", "game/{link}", target.path)

    before = tree(".")
    var commands = copy surveying_commands
    if is_half_made { commands.push(:recover) }
    for command in commands {
      if folder is :untouched {
        _ = output_of(command.arguments)
      } else if has_mods {
        expect error_of(command.arguments) == moved_message(link)
      } else {
        _ = run_command(command.arguments)
      }
    }

    if has_mods { expect tree(".") == before }
    move_back("game/{folder.path}", "elsewhere", "game/{link}")
    _ = output_of("restore game")
    expect tree("game") == original
  })
}

test "a store that's moved and linked back is refused" with scenarios {
  with_game(() => {
    _ = output_of("deploy game mods both")
    move_and_link("game/.modlayer", "elsewhere", "game/.modlayer", "/here/elsewhere")
    for command in surveying_commands {
      expect_refusal(command.arguments, moved_message(".modlayer"))
    }
  })
}

test "a stored link that an update made a folder doesn't hinder a recovery" with scenarios {
  with_game(() => {
    Arrival.link.land_at("game", "Music")
    write_file("mods/Retro/Music", "retro music")
    write_file("mods/Sharp/Music/theme.ogg", "sharp theme")
    _ = output_of("deploy game mods retro")
    remove("game/Music")
    Arrival.full_folder.land_at("game", "Music")
    landed = tree("game/Music")
    _ = interrupt_anywhere("deploy game mods sharp", kill)

    _ = output_of("restore game")
    expect tree("game/Music") == landed
  })
}

test "even a link with modlayer's mark can't stand in for a folder" with scenarios {
  with_game(() => {
    _ = output_of("deploy game mods both")
    folder = each("Data", "Data/Trees")
    move_and_link("game/{folder}", "elsewhere", "game/{folder}", "elsewhere")
    main_host().run_function(() => {
      game = io.Folder.open_to_edit("game")
      game.remove(folder)
      game.with_parent(folder, (parent, name) => {
        expect FileControl.any_link_in("/./././here/elsewhere", parent.handle, name) is :done
      })
    })

    expect_refusal("restore game", moved_message(folder))

    // Only an original that was stored from it shows this without the record.
    remove_file("game/.modlayer/record.json")
    if folder == "Data" { expect_refusal("restore game", moved_message(folder)) }
  })
}

test "of two folders that differ in case, only the one with mods has to stay" with scenarios {
  with_game(() => {
    add_dlc()
    write_file("game/DLC/other", "game other")
    _ = output_of("deploy game mods retro")
    folder = each("Dlc", "DLC")
    has_mods = holds_mods(folder)
    move_and_link("game/{folder}", "elsewhere", "game/{folder}", "/here/elsewhere")
    if has_mods {
      expect_refusal("restore game", moved_message(folder))
    } else {
      _ = output_of("restore game")
    }
  })
}

test "a link beside a folder that a switch removes doesn't hinder its recovery" with scenarios {
  with_game(() => {
    _ = output_of("deploy game mods sharp")
    Arrival.link.land_at("game", "Data/TREES")
    _ = interrupt_anywhere("restore game", kill)

    _ = output_of("restore game")
    expect tree("game/Data") == ["Sea.dds = game sea", "Sky.dds = game sky", "TREES -> (nothing)"]
  })
}

test "an update's file that a killed switch was holding waits for its folder" with scenarios {
  with_game(() => {
    write_file("game/.modlayer/outgoing/Data/Sun.dds", "new sun")
    move_and_link("game/Data", "elsewhere", "game/Data", "/here/elsewhere")
    expect_refusal(each("recover game", "restore game"), moved_message("Data"))

    move_back("game/Data", "elsewhere", "game/Data")
    _ = output_of("recover game")
    expect read_file("game/Data/Sun.dds") == "new sun"
  })
}

// An earlier build's record of Sharp's deploy.
const earlier_record = `{"goal":{"library":"/here/mods","mods":["Sharp"],"winners":{`
  + `"data/sky.dds":{"mod":"Sharp","path":"data/sky.DDS"},`
  + `"data/trees/oak.nif":{"mod":"Sharp","path":"data/Trees/oak.nif"}}},`
  + `"made_folders":["data/trees"],"is_finished":true}`

test "a moved folder is noticed in a game that an earlier build deployed" with scenarios {
  with_game(() => {
    _ = output_of("deploy game mods sharp")
    restoring = `{"goal":{},"made_folders":["data/trees"],"is_finished":false}`
    write_file("game/.modlayer/record.json", each(earlier_record, restoring))
    move_and_link("game/Data/Trees", "elsewhere", "game/Data/Trees", "/here/elsewhere")
    expect_refusal("restore game", moved_message("Data/Trees"))

    move_back("game/Data/Trees", "elsewhere", "game/Data/Trees")
    Arrival.link.land_at("game", "Data/TREES")
    _ = output_of("restore game")
  })
}

const sharp_over_retro = "Deployed: Sharp > Retro\n"

fn with_sharp_over_retro(scene: fn()) {
  files: List<(Str, [u8])> = [
    ("game/Data/Sky.dds", "plain\n"),
    ("mods/Sharp/data/sky.dds", "sharp\n"),
    ("mods/Sharp/data/new.dds", "new\n"),
    ("mods/Retro/DATA/SKY.DDS", "retro\n"),
    ("list.txt", "Sharp\nRetro\n"),
  ]
  scenarios.run(main, autostart: false, files: files, () => {
    expect output_of("deploy game mods list.txt")
      == "Links: 2 made, 0 removed. Originals: 1 stored, 0 put back.\n{sharp_over_retro}"
    scene()
  })
}

test "a winning file that has changed is named until the next deploy" with scenarios {
  with_sharp_over_retro(() => {
    write_file("mods/Retro/DATA/SKY.DDS", "retro, edited\n")
    expect output_of("status game") == sharp_over_retro

    write_file("mods/Sharp/data/sky.dds", "patched sky\n")
    write_file("mods/Sharp/data/new.dds", "patched new\n")
    write_file("mods/Bad/data", "a file\n")
    write_file("bad.txt", "Bad\nSharp\n")
    expect_refusal(
      "deploy game mods bad.txt",
      `"Bad/data" is a file, but Data needs a folder there`,
    )

    new_line = "Sharp/data/new.dds has changed since it was deployed.\n"
    sky_lines = "Sharp/data/sky.dds has changed since it was deployed.\n{change_advice}"
    expect output_of("status game") == new_line + sky_lines + sharp_over_retro
    expect output_of("deploy game mods list.txt")
      == new_line
        + sky_lines
        + "Links: 0 made, 0 removed. Originals: 0 stored, 0 put back.\n{sharp_over_retro}"
    expect output_of("status game") == sharp_over_retro

    write_file("mods/Sharp/data/sky.dds", "patched once more\n")
    expect output_of("restore game")
      == sky_lines
        + "Links: 0 made, 2 removed. Originals: 0 stored, 1 put back.\nNo mods are deployed.\n"
    expect output_of("status game") == "No mods are deployed.\n"
  })
}

test "with the mods folder gone, the status names its files, and a restore works" with scenarios {
  with_sharp_over_retro(() => {
    rename("mods", "renamed")
    expect output_of("status game") == """
      Sharp/data/new.dds is missing. Deploy again.
      Sharp/data/sky.dds is missing. Deploy again.
      Deployed: Sharp > Retro

      """
    expect output_of("restore game")
      == "Links: 0 made, 2 removed. Originals: 0 stored, 1 put back.\nNo mods are deployed.\n"
    expect tree("game") == ["Data/", "Data/Sky.dds = plain\n"]
  })
}

type Fate = deleted | emptied | overwritten | looped | locked | linked_back

fn Fate.befall(self, path: Str) {
  place = system.any_path(path)
  if self is :locked { return file_details.chmod(place, 0) }

  io.rename_new(place, "elsewhere")
  match self {
    :deleted | :locked => {}
    :emptied => io.make_folders(place)
    :overwritten => io.save(place, "another file")
    :looped => file_details.make_symlink(system.any_path("/here/{path}"), place)
    :linked_back => file_details.make_symlink("/here/elsewhere", place)
  }
}

test "whatever becomes of the mods, the status says so, and a restore works" with scenarios {
  with_game(() => {
    original = tree("game")
    _ = output_of("deploy game mods sharp")
    oak = "Sharp/data/Trees/oak.nif"
    path = each("mods", "mods/Sharp", "mods/Sharp/data/Trees", "mods/{oak}")
    fate = each(Fate.all)
    main_host().run_function(() => fate.befall(path))

    is_file = path.ends_with(oak)
    is_changed = is_file and fate is :overwritten
    is_there = if is_file { fate is :overwritten | :locked } else { fate is :linked_back }
    status = output_of("status game")
    expect status.contains("{oak} is missing.") == not is_there
    expect status.contains("{oak} has changed") == is_changed

    expect output_of("restore game").contains("{oak} has changed") == is_changed
    expect tree("game") == original
  })
}

test "a status that ends with a clash still names the changed files" with scenarios {
  with_sharp_over_retro(() => {
    write_file("mods/Sharp/data/sky.dds", "patched sky\n")
    Arrival.full_folder.land_at("game", "Data/NEW.DDS")
    outcome = run_command("status game")
    expect outcome.exit_code == 1 and outcome.stderr.contains("needs a folder there")
    expect outcome.stdout
      == "Sharp/data/sky.dds has changed since it was deployed.\n{change_advice}"
  })
}

test "changed and missing files are each in the order of their printed paths" with scenarios {
  with_game(() => {
    paths = ["B", "a", "a b", "z", "\u{1b}"].map(name => "Retro/{name}")
    for path in paths { write_file("mods/{path}", "") }
    _ = output_of("deploy game mods retro")
    is_removed = each(false, true)
    for path in paths {
      if is_removed { remove_file("mods/{path}") } else { write_file("mods/{path}", "patched") }
    }

    ending = if is_removed {
      "is missing. Deploy again."
    } else {
      "has changed since it was deployed."
    }

    expect output_of("status game").lines().first_items(5).map(line => "{line}")
      == ["B", "a", "a b", "z", "\u{fffd}"].map(name => "Retro/{name} {ending}")
  })
}

test "a game that an earlier build deployed has no changed files until it's deployed again"
    with scenarios {
  with_game(() => {
    _ = output_of("deploy game mods sharp")
    write_file("game/.modlayer/record.json", earlier_record)
    write_file("mods/Sharp/data/sky.DDS", "patched")
    remove_file("mods/Sharp/data/Trees/oak.nif")
    expect output_of("status game") == """
      Sharp/data/Trees/oak.nif is missing. Deploy again.
      Deployed: Sharp
      The game has changed since. Deploying again would:
        unlink Data/Trees/oak.nif
        remove Data/Trees/

      """
    expect output_of("deploy game mods sharp").starts_with("Links: ")

    write_file("mods/Sharp/data/sky.DDS", "patched again")
    expect output_of("status game")
      == "Sharp/data/sky.DDS has changed since it was deployed.\n{change_advice}Deployed: Sharp\n"
  })
}

test "a skipped file hides nothing, and is named only if it was linked" with scenarios {
  with_game(() => {
    _ = output_of("deploy game mods both")
    write_file("list", "/skip **/sea.*\nSharp\n  /skip DATA/sky.dds\nRetro")
    write_file("mods/Sharp/data/sky.DDS", "patched")
    expect output_of("deploy game mods list")
      == "Sharp/data/sky.DDS has changed since it was deployed.\n{change_advice}"
        + "Links: 1 made, 2 removed. Originals: 0 stored, 1 put back.\n{sharp_over_retro}"
    expect visible_game()[1..3] == ["Data/Sea.dds = game sea", "Data/Sky.dds -> retro sky"]

    write_file("mods/Sharp/data/sky.DDS", "patched again")
    remove_file("mods/Retro/DATA/SEA.DDS")
    expect output_of("status game") == sharp_over_retro
  })
}

// Each of these gets a mod refused, unless it's left out.
type Clutter = link | twins | store_file | full_store | empty_store | locked

fn Clutter.add_in(self, folder: Str) {
  main_host().run_function(() => {
    top = io.Folder.open_or_create(system.any_path(folder))
    match self {
      :link => file_details.make_symlink_below(top, "link", "elsewhere")
      :twins => for name in ["a", "A"] { top.save(name, "") }
      :store_file => top.save(".MODLAYER", "")
      :full_store => {
        top.make_folders(".modlayer")
        top.save(".modlayer/record.json", "")
      }
      :empty_store => top.make_folders(".modlayer/originals")
      :locked => file_details.chmod(system.any_path(folder), 0)
    }
  })
}

test "what's left out causes no refusal" with scenarios {
  with_game(() => {
    each(Clutter.all).add_in("mods/Sharp/Extra")
    expect run_command("deploy game mods both").exit_code == 1

    rule = each(
      "/skip extra",
      "/skip extra/*",
      "/skip **/e*a/**/*",
      "/place data -> data",
      "/place extra -> a\n/place . -> .\n/skip extra",
    )
    write_file("list", "Sharp\n{rule}\nRetro")
    expect output_of("report game mods list") == report_of_both
    _ = output_of("deploy game mods list")
    expect visible_game() == with_both
  })
}

test "a mod's .modlayer is let off once all that's in it is skipped" with scenarios {
  with_game(() => {
    Clutter.full_store.add_in("mods/Sharp")
    write_file("list", "/skip **/*.json\nSharp\nRetro")
    expect output_of("report game mods list") == report_of_both
  })
}

test "a mod's .modlayer is refused even if a place would rename it" with scenarios {
  with_game(() => {
    Clutter.full_store.add_in("mods/Sharp")
    write_file("list", "Sharp\n/place {each(".modlayer", ".modlayer/record.json")} -> a")
    expect_refusal("deploy game mods list", `"Sharp/.modlayer": this name is modlayer's own`)
  })
}

test "what loses its name to an earlier place causes no refusal" with scenarios {
  with_game(() => {
    for clutter in [Clutter.link, Clutter.twins] { clutter.add_in("mods/Sharp/Odd") }
    for name in ["a", "link"] { write_file("mods/Sharp/Plain/{name}", "plain") }
    write_file("list", "Sharp\n/place odd -> New\n/place plain -> New")
    expect_refusal(
      "deploy game mods list",
      `"Sharp/Odd/link": a mod may hold only regular files and folders`,
    )

    write_file("list", "Sharp\n/place plain -> New\n/place odd -> New")
    _ = output_of("deploy game mods list")
    expect tree("game/New") == ["a -> plain", "link -> plain"]
  })
}

test "a FROM that can't be placed is refused, even if it would be left out" with scenarios {
  with_game(() => {
    symlink("/here/mods/Retro", "mods/Sharp/to")
    absent = "the mod has no such file or folder to place"
    (place, message) = each(
      ("dat -> a", absent),
      ("data/* -> a", absent),
      ("to/DATA -> a", absent),
      ("data/trees/oak.nif -> .", "a file needs its whole new path, and can't be placed at ."),
    )
    rules = "{each("", "/skip *", "/place . -> a")}\n/place {place}"
    write_file("list", "Sharp\n{rules}")
    for command in ["deploy", "preview", "report"] {
      expect_refusal("{command} game mods list", "line 3 of the list: {message}")
    }

    write_file("list", "Retro\n-Sharp\n{rules}")
    expect output_of("report game mods list") == output_of("report game mods retro")
  })
}

test "a FROM may be empty, or inside what's skipped" with scenarios {
  with_game(() => {
    Arrival.empty_folder.land_at("mods", "Sharp/Empty")
    write_file("list", "Sharp\n/skip data\n/place data/trees/oak.nif -> a\n/place empty -> .")
    expect output_of("preview game mods list") == "Nothing needs to change.\n"
  })
}
