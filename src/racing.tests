// Runs the real main while another command runs, or an update lands in the game.
import io
import server/scenarios { check_concurrent, main_host, write_file }
import ./games { CommandLine, prepare_busy_switch, with_game, with_server }
import ./machine {
  Arrival, details_of, interrupt_anywhere, output_of, remove, update, visible_game,
}

test "two commands at once act as if one ran after the other" with scenarios {
  with_game(() => {
    _ = output_of("deploy game mods retro")
    commands = [CommandLine.deploy_sharp, :restore, :recover, :drop_retro, :report]
    check_concurrent(each(commands).arguments, each(commands).arguments)
  })
}

test "two drops at once both take effect" with scenarios {
  with_game(() => {
    _ = output_of("deploy game mods both")
    check_concurrent("drop game Sharp", "drop game Retro")
  })
}

test "an update that comes in the middle of a switch is kept" with scenarios {
  with_game(() => {
    prepare_busy_switch()
    path = each("Data/Sea.dds", "Data/Sky.dds", "game.exe", "Music/theme.ogg")
    updated = interrupt_anywhere("deploy game mods sharp", () => update(path, "newest"))
    if updated is none { update(path, "newest") }

    _ = output_of("restore game")
    expect visible_game().has("{path} = newest")
  })
}

test "a restore works after a file becomes a folder during a deploy" with scenarios {
  with_server("cfg/server", () => {
    updated = interrupt_anywhere("deploy game mods both", () => {
      remove("game/cfg/server")
      write_file("game/cfg/server/main", "new")
    })

    if updated is none { return }

    _ = output_of("restore game")
    expect visible_game() == ["cfg/", "cfg/server/", "cfg/server/main = new"]
  })
}

test "whatever an update brings, and whenever, a restore leaves it whole" with scenarios {
  set_time_limit(120s)
  with_server("cfg/server", () => {
    has_exclusive_renames = each(true, false)
    main_host().edit_disk(disk => { disk.supports_new_renames = has_exclusive_renames })
    command = each("deploy game mods both", "drop game Sharp", "restore game")
    if not command.starts_with("deploy") { _ = output_of("deploy game mods both") }

    arrival = each(Arrival.all)
    landed = interrupt_anywhere(command, () => {
      arrival.land_at("game", "cfg/server")
      details_of("cfg/server")
    })

    if landed is none { return }

    _ = output_of("restore game")
    expect landed == details_of("cfg/server")
  })
}

test "a restore keeps a file that replaced the folder that a switch was working in" with scenarios {
  with_server("cfg/server", () => {
    command = each("deploy game mods both", "drop game Sharp", "restore game")
    if not command.starts_with("deploy") { _ = output_of("deploy game mods both") }

    updated = interrupt_anywhere(command, () => {
      remove("game/cfg")
      update("cfg", "new")
    })

    _ = output_of("restore game")
    if updated is not none { expect visible_game() == ["cfg = new"] }
  })
}

test "a folder that a killed switch took for a link comes back whole" with scenarios {
  with_server("cfg/server", () => {
    _ = output_of("deploy game mods both")
    remove("game/cfg/server")
    main_host().run_function(() => io.make_folders("game/.modlayer/outgoing/cfg"))
    Arrival.full_folder.land_at("game", ".modlayer/outgoing/cfg/server")
    landed = details_of(".modlayer/outgoing/cfg/server")
    _ = output_of("restore game")
    expect details_of("cfg/server") == landed
  })
}
