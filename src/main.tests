// Runs the real main on a simulated machine, through the everyday use of its commands.
import server/scenarios { run_command, write_file }
import ./games { prepare_busy_switch, report_of_both, with_both, with_game }
import ./machine { expect_refusal, output_of, symlink, tree, update, visible_game }

test "mods are deployed, switched and removed without a trace" with scenarios {
  with_game(() => {
    (original, mods) = (tree("game"), tree("mods"))
    expect output_of("deploy game mods retro")
      == "Links: 2 made, 0 removed. Originals: 2 stored, 0 put back.\nDeployed: Retro\n"
    expect output_of("deploy game mods both")
      == "Links: 2 made, 1 removed. Originals: 0 stored, 0 put back.\nDeployed: Sharp > Retro\n"
    expect visible_game() == with_both
    expect output_of("report game mods both") == report_of_both

    expect output_of(each("restore game", "deploy game mods none"))
      == "Links: 0 made, 3 removed. Originals: 0 stored, 2 put back.\nNo mods are deployed.\n"
    expect tree("game") == original and tree("mods") == mods
  })
}

test "a preview lists the steps, and takes none" with scenarios {
  with_game(() => {
    expect output_of("preview game mods none") == "Nothing needs to change.\n"
    prepare_busy_switch()
    before = tree("game")
    expect output_of("preview game mods sharp") == """
      set aside the older original of Data/Sky.dds
      unlink Data/Sea.dds
      unlink Music/theme.ogg
      remove Music/
      make Data/Trees/
      store Data/Sky.dds
      store game.exe
      put back Data/Sea.dds
      link game.exe -> /here/mods/Sharp/GAME.EXE
      link Data/Trees/oak.nif -> /here/mods/Sharp/data/Trees/oak.nif
      link Data/Sky.dds -> /here/mods/Sharp/data/sky.DDS

      """
    expect tree("game") == before
  })
}

test "the status shows the mods, and what an update has undone" with scenarios {
  with_game(() => {
    expect output_of("status game") == "No mods are deployed.\n"
    _ = output_of("deploy game mods both")
    expect output_of("status game") == "Deployed: Sharp > Retro\n"

    update("Data/Sea.dds", "new sea")
    expect output_of("status game") == """
      Deployed: Sharp > Retro
      The game has changed since. Deploying again would:
        set aside the older original of Data/Sea.dds
        store Data/Sea.dds
        link Data/Sea.dds -> /here/mods/Retro/DATA/SEA.DDS

      """

    _ = output_of("restore game")
    expect output_of("status game") == "No mods are deployed.\n"
  })
}

test "the list may spell a mod in any case" with scenarios {
  with_game(() => {
    write_file("list", "SHARP\nretro")
    expect output_of("report game mods list") == report_of_both

    write_file("mods/sharp/other", "")
    expect output_of("report game mods both") == report_of_both
    expect_refusal(
      "report game mods list",
      `"SHARP": several mods have this name, in different cases`,
    )
  })
}

test "a missing or unsafe mod is refused" with scenarios {
  with_game(() => {
    write_file("list", "Blurry")
    expect_refusal("report game mods list", `"Blurry": there's no such mod`)

    write_file("mods/Retro/.ModLayer/record.json", "")
    expect_refusal("report game mods retro", `"Retro/.ModLayer": this name is modlayer's own`)

    symlink("/etc/passwd", "mods/Sharp/a.ini")
    expect_refusal(
      "report game mods sharp",
      `"Sharp/a.ini": a mod may hold only regular files and folders`,
    )
  })
}

test "a mod's names can't send codes to the terminal" with scenarios {
  with_game(() => {
    name = "wipe\u{1b}[2J"
    write_file("mods/Retro/{name}", "")
    write_file("game/{name}", "")
    output = output_of(each("report game mods retro", "preview game mods retro"))
    expect output.contains("wipe") and not output.has(0x1b)
  })
}

test "a wrong command line exits with 2" with scenarios {
  with_game(() => {
    expect run_command(each("", "report game", "dance")).exit_code == 2
  })
}

test "a refused switch changes nothing" with scenarios {
  with_game(() => {
    _ = output_of("deploy game mods retro")
    write_file("mods/Sharp/Game.exe/x", "")
    expect_refusal(
      "deploy game mods both",
      `"game.exe" is a file, but Sharp/Game.exe/x needs a folder there`,
    )
    expect_refusal(
      each("deploy game game/Data none", "deploy mods/Retro mods retro"),
      "neither the game's folder nor the mods folder may be inside the other",
    )
  })
}

test "a refusal names the files or the line at fault" with scenarios {
  with_game(() => {
    (path, contents, message) = each(
      (
        "game/GAME.EXE",
        "",
        `the game has both GAME.EXE and game.exe, so it's unclear which one a mod overrides`,
      ),
      (
        "mods/Retro/GAME.exe",
        "",
        `the mod Retro has both GAME.exe and Game.exe, which differ only in case`,
      ),
      ("retro", "Retro\n-RETRO", "line 2 of the list: this mod is already in the list"),
      (
        "game/Data/.modlayer/record.json",
        "",
        `"Data/.modlayer" is another deployment's; restore that one, and if this remains, move it out`,
      ),
    )
    write_file("mods/Retro/Game.exe", "")
    write_file(path, contents)
    expect_refusal("deploy game mods retro", message)
  })
}
