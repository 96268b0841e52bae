// Runs the real main, interrupts a switch, and then finishes or abandons it.
import server/scenarios { kill, power_loss, remove_file, run_command, write_file }
import ./games { prepare_busy_switch, with_game }
import ./machine {
  chmod, error_of, expect_refusal, interrupt_anywhere, output_of, tree, update, visible_game,
}
import ./main

const with_sharp: List<Text> = [
  "Data/",
  "Data/Sea.dds = game sea",
  "Data/Sky.dds -> sharp sky",
  "Data/Trees/",
  "Data/Trees/oak.nif -> sharp oak",
  "game.exe -> sharp game",
]

const updated_game: List<Text> = [
  "Data/",
  "Data/Sea.dds = game sea",
  "Data/Sky.dds = new sky",
  "game.exe = game",
]

fn expect_updated_game_restores() {
  _ = output_of("restore game")
  power_loss()
  expect visible_game() == updated_game
  expect tree("game/.modlayer/superseded").any(line => line.ends_with("Sky.dds = game sky"))
}

// `simulate` tries a kill, a power cut, a full disk and a failing disk at each file operation.
test "whatever interrupts a switch, recovery leaves the old mods or the new" with scenarios {
  with_game(() => {
    prepare_busy_switch()
    before = visible_game()
    (command, after) = each(("deploy game mods sharp", with_sharp), ("restore game", updated_game))
    exit_code = simulate(() => run_command(command).exit_code)
    if exit_code == 0 { power_loss() } else { _ = output_of("recover game") }

    expect visible_game() == after or (exit_code != 0 and visible_game() == before)
    expect_updated_game_restores()
  })
}

test "an interrupted switch can be abandoned for a restore" with scenarios {
  with_game(() => {
    prepare_busy_switch()
    _ = simulate(() => run_command("deploy game mods sharp"))
    expect_updated_game_restores()
  })
}

test "an interrupted first deploy or last restore leaves no trace" with scenarios {
  with_game(() => {
    original = tree("game")
    simulate(() => {
      _ = run_command("deploy game mods both")
      _ = run_command("restore game")
    })

    _ = output_of("restore game")
    expect tree("game") == original
  })
}

test "an update that comes between a kill and the recovery is kept" with scenarios {
  with_game(() => {
    prepare_busy_switch()
    _ = interrupt_anywhere("deploy game mods sharp", kill)

    update("game.exe", "new game")
    update("Data/Sea.dds", "new sea")
    _ = output_of("recover game")
    _ = output_of("restore game")
    expect visible_game()
      == ["Data/", "Data/Sea.dds = new sea", "Data/Sky.dds = new sky", "game.exe = new game"]
  })
}

test "a power cut can't lose an update, or the file that it superseded" with scenarios {
  with_game(() => {
    prepare_busy_switch()
    if interrupt_anywhere("deploy game mods sharp", power_loss) is none { return }

    // If the cut left "game" with two names, this replaces only one of them.
    was_stored = tree("game").has(".modlayer/originals/game.exe = game")
    update("game.exe", "next")
    _ = output_of("restore game")
    expect visible_game()
      == ["Data/", "Data/Sea.dds = game sea", "Data/Sky.dds = new sky", "game.exe = next"]
    kept = tree("game/.modlayer/superseded")
    expect kept.any(line => line.ends_with("game.exe = game")) == was_stored
    expect kept.any(line => line.ends_with("Sky.dds = game sky"))
  })
}

test "recovery can itself be interrupted, and needs no list" with scenarios {
  with_game(() => {
    prepare_busy_switch()
    chmod("game/Music", 0o555)
    expect error_of("deploy game mods sharp")
      == `"game/Music/theme.ogg": access is denied; `
        + "the switch is half made, so run recover or restore"

    expect output_of("status game").starts_with("A switch to Sharp is half made.")
    chmod("game/Music", 0o755)
    remove_file("sharp")

    _ = simulate(() => run_command("recover game"))
    _ = output_of("recover game")
    expect visible_game() == with_sharp
    expect output_of("recover game") == "There's no switch to finish.\n"
    expect_updated_game_restores()
  })
}

test "a goal that an update has made impossible can still be abandoned" with scenarios {
  with_game(() => {
    prepare_busy_switch()
    chmod("game/Music", 0o555)
    expect run_command("deploy game mods sharp").exit_code == 1
    chmod("game/Music", 0o755)

    update("Data/Trees", "new trees")
    expect error_of(each("recover game", "status game"))
      == `"Data/Trees" is a file, but Sharp/data/Trees/oak.nif needs a folder there`
    _ = output_of("restore game")
    expect visible_game() == (updated_game + ["Data/Trees = new trees"]).sorted()
  })
}

test "the originals come back even if the record is lost" with scenarios {
  with_game(() => {
    original = tree("game")
    _ = output_of("deploy game mods retro")
    write_file("game/.modlayer/record.json", "damaged")
    expect run_command("restore game").stderr.contains("delete that one file, and then restore")

    remove_file("game/.modlayer/record.json")
    _ = output_of(each("restore game", "recover game"))
    expect tree("game") == original
  })
}

test "a stored original with no record is a half-made restore" with scenarios {
  scenarios.run(main.main, autostart: false, () => {
    write_file("game/Game.exe", "game")
    write_file("game/.modlayer/originals/Data/Sky.dds", "plain sky")
    expect output_of("status game") == """
      A switch to the original game is half made. Run recover to finish it.
        make Data/
        put back Data/Sky.dds

      """
    expect_refusal("drop game Sharp", "a switch is half made, so run recover first")
    expect output_of("recover game")
      == "Links: 0 made, 0 removed. Originals: 0 stored, 1 put back.\nNo mods are deployed.\n"
    expect tree("game") == ["Data/", "Data/Sky.dds = plain sky", "Game.exe = game"]
  })
}

test "a file manager's file in the store doesn't leave a restore half made" with scenarios {
  with_game(() => {
    _ = output_of("deploy game mods both")
    write_file("game/.modlayer/.directory", "[Dolphin]")
    _ = output_of("restore game")
    expect output_of("status game") == "No mods are deployed.\n"
  })
}
