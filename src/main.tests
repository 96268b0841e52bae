// These tests run the real main on a simulated machine.
import file_details
import server/scenarios { CommandResult, main_host, run_command, write_file }

fn with_game(scene: fn()) {
  scenarios.run(
    main,
    autostart: false,
    files: [
      ("game/game.exe", "game"),
      ("game/Data/Sky.dds", "game sky"),
      ("game/Data/Sea.dds", "game sea"),
      ("mods/Sharp/data/sky.DDS", "sharp sky"),
      ("mods/Sharp/data/Trees/oak.nif", "sharp oak"),
      ("mods/Retro/DATA/SKY.DDS", "retro sky"),
      ("mods/Retro/DATA/SEA.DDS", "retro sea"),
      ("sharp", "Sharp\n-Retro\n"),
      ("retro", "Retro\n"),
      ("both", "Sharp\nRetro\n"),
      ("none", "-Sharp\n-Uninstalled\n"),
    ],
    scene,
  )
}

// Runs a command that has to succeed.
fn output_of(arguments: Str) -> Text {
  outcome = run_command(arguments)
  expect (outcome.exit_code, outcome.stderr) == (0, "")
  outcome.stdout
}

fn refusal(message: Str) -> CommandResult {
  CommandResult { exit_code: 1, stderr: "modlayer: {message}\n" }
}

const report_of_both = """
  Rank  Mod    Files  Wins
     1  Sharp      2     2
     2  Retro      2     1

  Winner  Overrides  Files
  Sharp   Retro          1
  Sharp   (game)         1
  Retro   (game)         1

  Path          Winner > overridden
  DATA/SEA.DDS  Retro > (game)
  data/sky.DDS  Sharp > Retro > (game)

  """

test "the report shows who overrides whom" with scenarios {
  with_game(() => {
    expect output_of("report game mods both") == report_of_both
    expect output_of("report game mods none") == "No mods are enabled.\n"
  })
}

test "the list may spell a mod in any case" with scenarios {
  with_game(() => {
    write_file("list", "SHARP\nretro")
    expect output_of("report game mods list") == report_of_both

    write_file("mods/sharp/other", "")
    expect output_of("report game mods both") == report_of_both
    expect run_command("report game mods list")
      == refusal(`"SHARP": several mods have this name, in different cases`)
  })
}

test "a missing or unsafe mod is refused" with scenarios {
  with_game(() => {
    write_file("list", "Blurry")
    expect run_command("report game mods list") == refusal(`"Blurry": there's no such mod`)

    write_file("mods/Retro/.ModLayer/record.json", "")
    expect run_command("report game mods retro")
      == refusal(`"Retro/.ModLayer": this name is modlayer's own`)

    main_host().run_function(() => file_details.make_symlink("/etc/passwd", "mods/Sharp/a.ini"))
    expect run_command("report game mods sharp")
      == refusal(`"Sharp/a.ini": a mod may hold only regular files and folders`)
  })
}

test "a wrong command line exits with 2" with scenarios {
  with_game(() => {
    expect run_command(each("", "report game", "dance")).exit_code == 2
  })
}
