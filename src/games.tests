// The games and mods that several files of tests start from.
import server/scenarios { write_file }
import ./machine { write_files }
import ./main

pub fn with_game(scene: fn()) {
  scenarios.run(
    main.main,
    autostart: false,
    files: [
      ("game/game.exe", "game"),
      ("game/Data/Sky.dds", "game sky"),
      ("game/Data/Sea.dds", "game sea"),
      ("mods/Sharp/data/sky.DDS", "sharp sky"),
      ("mods/Sharp/data/Trees/oak.nif", "sharp oak"),
      ("mods/Retro/DATA/SKY.DDS", "retro sky"),
      ("mods/Retro/DATA/SEA.DDS", "retro sea"),
      ("sharp", "Sharp\n-Retro\n"),
      ("retro", "Retro\n"),
      ("both", "Sharp\nRetro\n"),
      ("none", "-Sharp\n-Uninstalled\n"),
    ],
    scene,
  )
}

// A game whose one file, at `path`, is overridden by Sharp. Retro only adds a file.
pub fn with_server(path: Str, scene: fn()) {
  scenarios.run(main.main, autostart: false, files: [("both", "Sharp\nRetro")], () => {
    write_files(["mods/Sharp/{path}", "mods/Retro/sky"])
    write_file("game/{path}", "secret")
    scene()
  })
}

// Commands for those games. A test that generates them says which it takes.
pub table CommandLine | arguments: Str {
  deploy_sharp        | "deploy game mods sharp"
  deploy_retro        | "deploy game mods retro"
  deploy_both         | "deploy game mods both"
  drop_sharp          | "drop game sharp"
  drop_retro          | "drop game retro"
  restore             | "restore game"
  recover             | "recover game"
  status              | "status game"
  preview             | "preview game mods retro"
  report              | "report game mods both"
}
