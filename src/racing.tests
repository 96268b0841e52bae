// Runs the real main while another command runs, or an update lands in the game.
import io
import server/scenarios { check_concurrent, kill, main_host, remove_file, write_file }
import ./games { CommandLine, prepare_busy_switch, with_game, with_server }
import ./machine {
  Arrival, details_of, expect_refusal, interrupt_anywhere, move_and_link, moved_message, output_of,
  remove, tree, update, visible_game, write_files,
}
import ./main

test "two commands at once act as if one ran after the other" with scenarios {
  with_game(() => {
    _ = output_of("deploy game mods retro")
    commands = [CommandLine.deploy_sharp, :restore, :recover, :drop_retro, :report]
    check_concurrent(each(commands).arguments, each(commands).arguments)
  })
}

test "two drops at once both take effect" with scenarios {
  with_game(() => {
    _ = output_of("deploy game mods both")
    check_concurrent("drop game Sharp", "drop game Retro")
  })
}

test "an update that comes in the middle of a switch is kept" with scenarios {
  with_game(() => {
    prepare_busy_switch()
    path = each("Data/Sea.dds", "Data/Sky.dds", "game.exe", "Music/theme.ogg")
    updated = interrupt_anywhere("deploy game mods sharp", () => update(path, "newest"))
    if updated is none { update(path, "newest") }

    _ = output_of("restore game")
    expect visible_game().has("{path} = newest")
  })
}

test "a restore works after a file becomes a folder during a deploy" with scenarios {
  with_server("cfg/server", () => {
    updated = interrupt_anywhere("deploy game mods both", () => {
      remove("game/cfg/server")
      write_file("game/cfg/server/main", "new")
    })

    if updated is none { return }

    _ = output_of("restore game")
    expect visible_game() == ["cfg/", "cfg/server/", "cfg/server/main = new"]
  })
}

test "whatever an update brings, and whenever, a restore leaves it whole" with scenarios {
  set_time_limit(120s)
  with_server("cfg/server", () => {
    has_exclusive_renames = each(true, false)
    main_host().edit_disk(disk => { disk.supports_new_renames = has_exclusive_renames })
    command = each("deploy game mods both", "drop game Sharp", "restore game")
    if not command.starts_with("deploy") { _ = output_of("deploy game mods both") }

    arrival = each(Arrival.all)
    landed = interrupt_anywhere(command, () => {
      arrival.land_at("game", "cfg/server")
      details_of("cfg/server")
    })

    if landed is none { return }

    _ = output_of("restore game")
    expect landed == details_of("cfg/server")
  })
}

test "a restore keeps a file that replaced the folder that a switch was working in" with scenarios {
  with_server("cfg/server", () => {
    command = each("deploy game mods both", "drop game Sharp", "restore game")
    if not command.starts_with("deploy") { _ = output_of("deploy game mods both") }

    updated = interrupt_anywhere(command, () => {
      remove("game/cfg")
      update("cfg", "new")
    })

    _ = output_of("restore game")
    if updated is not none { expect visible_game() == ["cfg = new"] }
  })
}

test "a folder that a killed switch took for a link comes back whole" with scenarios {
  with_server("cfg/server", () => {
    _ = output_of("deploy game mods both")
    remove("game/cfg/server")
    main_host().run_function(() => io.make_folders("game/.modlayer/outgoing/cfg"))
    Arrival.full_folder.land_at("game", ".modlayer/outgoing/cfg/server")
    landed = details_of(".modlayer/outgoing/cfg/server")
    _ = output_of("restore game")
    expect details_of("cfg/server") == landed
  })
}

// Deploys as an older build did, if the file became this folder just before it was stored.
fn deploy_over(folder: Arrival) -> List<Text> {
  _ = output_of("deploy game mods both")
  folder.land_at("game", ".modlayer/originals/cfg/server")
  details_of(".modlayer/originals/cfg/server")
}

test "a mislaid folder clashes with the mod's file, and comes back whole" with scenarios {
  with_server("cfg/server", () => {
    landed = deploy_over(each(:empty_folder, :full_folder))
    if each(false, true) { remove("game/cfg/server") }

    clash = `"Sharp/cfg/server" is a file, but cfg/server needs a folder there`
    for command in ["status game", "deploy game mods both", "drop game Retro"] {
      expect_refusal(command, clash)
    }

    expect output_of(each("restore game", "drop game Sharp")).contains("0 stored, 1 put back.")
    expect details_of("cfg/server") == landed
  })
}

test "a mislaid folder comes back without the record, or without the mods" with scenarios {
  with_server("cfg/server", () => {
    landed = deploy_over(:full_folder)
    remove_file(each("game/.modlayer/record.json", "mods/Sharp/cfg/server"))
    _ = output_of("restore game")
    expect details_of("cfg/server") == landed
  })
}

test "an older build's mislaid folder comes back without its link or the mods" with scenarios {
  scenarios.run(main.main, autostart: false, files: [("game/cfg/motd", "hello")], () => {
    write_file(
      "game/.modlayer/record.json",
      `{"goal":{"library":"/no-such-mods","mods":["A"],`
        + `"winners":{"cfg/server":{"mod":"A","path":"cfg/server"}}},`
        + `"made_folders":[],"is_finished":true}`,
    )
    for name in ["main", "rules"] {
      write_file("game/.modlayer/originals/cfg/server/{name}", "new")
    }

    expect output_of("restore game")
      == "Links: 0 made, 0 removed. Originals: 0 stored, 1 put back.\nNo mods are deployed.\n"
    expect tree("game/cfg")
      == ["motd = hello", "server/", "server/main = new", "server/rules = new"]
  })
}

test "a mislaid folder survives any kill, even of a deploy that adds to it" with scenarios {
  with_server("cfg/server", () => {
    landed = deploy_over(each(:empty_folder, :full_folder))
    write_files(["mods/Other/cfg/server/main"])
    write_file("other", "Other")
    expect output_of("preview game mods other").contains("\nput back cfg/server/\n")

    _ = interrupt_anywhere(each("restore game", "deploy game mods other"), kill)

    for command in ["recover game", "restore game"] { _ = output_of(command) }
    expect details_of("cfg/server") == landed
  })
}

test "a folder that's really moved is refused, even with one stored below it" with scenarios {
  with_server("cfg/server", () => {
    _ = deploy_over(each(:empty_folder, :full_folder))
    move_and_link("game/cfg", "elsewhere", "game/cfg", "/here/elsewhere")
    expect_refusal("restore game", moved_message("cfg"))
  })
}

test "a folder that a file superseded isn't taken for an update's" with scenarios {
  with_server("cfg/server", () => {
    _ = output_of("deploy game mods both")
    remove("game/cfg")
    name = each("cfg", "CFG")
    update(name, "new")
    write_files(["mods/Other/cfg"])
    write_file("other", "Other")
    _ = interrupt_anywhere("deploy game mods other", kill)

    for command in ["recover game", "restore game"] { _ = output_of(command) }
    expect visible_game() == ["{name} = new"]
  })
}
