// The games and mods that several files of tests start from.
import server/scenarios { write_file }
import ./machine { output_of, update, write_files }
import ./main

pub fn with_game(scene: fn()) {
  scenarios.run(
    main.main,
    autostart: false,
    files: [
      ("game/game.exe", "game"),
      ("game/Data/Sky.dds", "game sky"),
      ("game/Data/Sea.dds", "game sea"),
      ("mods/Sharp/data/sky.DDS", "sharp sky"),
      ("mods/Sharp/data/Trees/oak.nif", "sharp oak"),
      ("mods/Retro/DATA/SKY.DDS", "retro sky"),
      ("mods/Retro/DATA/SEA.DDS", "retro sea"),
      ("sharp", "Sharp\n-Retro\n"),
      ("retro", "Retro\n"),
      ("both", "Sharp\nRetro\n"),
      ("none", "-Sharp\n-Uninstalled\n"),
    ],
    scene,
  )
}

// That game once the list "both" is deployed.
pub const with_both: List<Text> = [
  "Data/",
  "Data/Sea.dds -> retro sea",
  "Data/Sky.dds -> sharp sky",
  "Data/Trees/",
  "Data/Trees/oak.nif -> sharp oak",
  "game.exe = game",
]

pub const sharp_over_retro = "Deployed: Sharp > Retro\n"

pub const report_of_both = """
  Rank  Mod    Files  Wins
     1  Sharp      2     2
     2  Retro      2     1

  Winner  Overrides  Files
  Sharp   Retro          1
  Sharp   (game)         1
  Retro   (game)         1

  Path          Winner > overridden
  DATA/SEA.DDS  Retro > (game)
  data/sky.DDS  Sharp > Retro > (game)

  """

// Leaves the game so that a switch to "sharp" takes every kind of step.
pub fn prepare_busy_switch() {
  write_file("mods/Retro/Music/theme.ogg", "retro theme")
  write_file("mods/Sharp/GAME.EXE", "sharp game")
  _ = output_of("deploy game mods retro")
  update("Data/Sky.dds", "new sky")
}

// Gives the game a folder that the mods add to, without overriding anything in it.
pub fn add_dlc() {
  write_file("game/Dlc/map", "game map")
  for path in ["Sharp/dlc/extra", "Sharp/dlc/more", "Sharp/dlc/New/extra", "Retro/DLC/EXTRA"] {
    write_file("mods/{path}", path)
  }
}

// An earlier build's record of Sharp's deploy.
pub const earlier_record = `{"goal":{"library":"/here/mods","mods":["Sharp"],"winners":{`
  + `"data/sky.dds":{"mod":"Sharp","path":"data/sky.DDS"},`
  + `"data/trees/oak.nif":{"mod":"Sharp","path":"data/Trees/oak.nif"}}},`
  + `"made_folders":["data/trees"],"is_finished":true}`

// A game whose one file, at `path`, is overridden by Sharp. Retro only adds a file.
pub fn with_server(path: Str, scene: fn()) {
  scenarios.run(main.main, autostart: false, files: [("both", "Sharp\nRetro")], () => {
    write_files(["mods/Sharp/{path}", "mods/Retro/sky"])
    write_file("game/{path}", "secret")
    scene()
  })
}

// Commands for those games. A test that generates them says which it takes.
pub table CommandLine | arguments: Str {
  deploy_sharp        | "deploy game mods sharp"
  deploy_retro        | "deploy game mods retro"
  deploy_both         | "deploy game mods both"
  drop_sharp          | "drop game sharp"
  drop_retro          | "drop game retro"
  restore             | "restore game"
  recover             | "recover game"
  status              | "status game"
  preview             | "preview game mods retro"
  report              | "report game mods both"
}
