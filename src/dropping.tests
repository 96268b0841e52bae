// Runs the real main to drop mods.
import io
import server/scenarios {
  kill, main_host, power_loss, read_file, remove_file, run_command, write_file,
}
import ./machine {
  change_advice, chmod, expect_refusal, interrupt_anywhere, output_of, remove, rename, symlink,
  tree, update, visible_game, write_files,
}
import ./main

const list = """
  /skip *.txt
  Sharp
  Soft Shade
    /place Shade64.dll -> bin/dxgi.dll
    /place . -> bin
  Guide
  Retro

  """

const original_game: List<Text> = [
  "Data/",
  "Data/Sea.dds = Data/Sea.dds",
  "Data/Sky.dds = Data/Sky.dds",
  "Game.exe = Game.exe",
]

const first_deploy = "Links: 5 made, 0 removed. Originals: 2 stored, 0 put back.\n"
  + "Deployed: Sharp > Soft Shade > Guide > Retro\n"

fn with_four_mods(scene: fn()) {
  scenarios.run(main.main, autostart: false, files: [("list", list)], () => {
    write_files([
      "game/Game.exe",
      "game/Data/Sky.dds",
      "game/Data/Sea.dds",
      "mods/Sharp/data/sky.dds",
      "mods/Sharp/data/tex/rock.dds",
      "mods/Soft Shade/Shade64.dll",
      "mods/Soft Shade/shade.ini",
      "mods/Guide/readme.txt",
      "mods/Retro/DATA/SEA.DDS",
    ])
    expect output_of("deploy game mods list") == first_deploy
    scene()
  })
}

// Every mod has a sky, but Soft Shade's is skipped, and Guide's is placed from another name.
fn with_four_skies(scene: fn()) {
  with_four_mods(() => {
    write_files(["mods/Soft Shade/Data/Sky.dds", "mods/Guide/map.png", "mods/Retro/DATA/SKY.DDS"])
    write_file(
      "list",
      "Sharp\nSoft Shade\n/skip data\nGuide\n/place map.png -> data/SKY.dds\nRetro",
    )
    _ = output_of("deploy game mods list")
    scene()
  })
}

// A link's Stat tells it from one that was made again.
fn links() -> List<io.Entry> {
  main_host()
    .run_function(() => io.Folder.open_to_read("game").walk("", _ => true))
    .filter(entry => entry.stat.kind is :link)
}

test "mods are dropped one by one, and the list brings them back" with scenarios {
  with_four_mods(() => {
    other_links = links().filter(link => link.name is not "Data/Sky.dds" | "Data/tex/rock.dds")
    expect output_of("drop game SHARP")
      == "Links: 0 made, 2 removed. Originals: 0 stored, 1 put back.\n"
        + "Deployed: Soft Shade > Guide > Retro\n"
    expect tree("game/Data") == ["Sea.dds -> Retro/DATA/SEA.DDS", "Sky.dds = Data/Sky.dds"]
    expect links() == other_links
    expect_refusal("drop game Sharp", "no deployed mod is named Sharp")

    write_file("mods/Retro/DATA/SEA.DDS", "a sea of another size altogether")
    changed = "Retro/DATA/SEA.DDS has changed since it was deployed.\n{change_advice}"
    expect output_of("drop game Guide")
      == "{changed}Links: 0 made, 0 removed. Originals: 0 stored, 0 put back.\n"
        + "Deployed: Soft Shade > Retro\n"
    expect output_of("status game") == "{changed}Deployed: Soft Shade > Retro\n"
    expect output_of("drop game Retro")
      == "{changed}Links: 0 made, 1 removed. Originals: 0 stored, 1 put back.\n"
        + "Deployed: Soft Shade\n"
    expect output_of("status game") == "Deployed: Soft Shade\n"

    expect output_of("drop game 'soft shade'")
      == "Links: 0 made, 2 removed. Originals: 0 stored, 0 put back.\nNo mods are deployed.\n"
    expect tree("game") == original_game
    expect output_of("deploy game mods list") == first_deploy
  })
}

test "a dropped mod's path goes to the next mod that supplies it, without the list" with scenarios {
  with_four_skies(() => {
    remove_file("list")
    expect output_of("drop game Sharp").lines()[0]
      == "Links: 1 made, 2 removed. Originals: 0 stored, 0 put back."
    expect visible_game().has("Data/Sky.dds -> Guide/map.png")
    _ = output_of("drop game Guide")
    expect visible_game().has("Data/Sky.dds -> Retro/DATA/SKY.DDS")
    _ = output_of("drop game Retro")
    expect visible_game().has("Data/Sky.dds = Data/Sky.dds")
  })
}

test "a mod that was dropped while it was overridden isn't uncovered later" with scenarios {
  with_four_skies(() => {
    for mod in ["Guide", "Sharp"] { _ = output_of("drop game {mod}") }
    expect visible_game().has("Data/Sky.dds -> Retro/DATA/SKY.DDS")
  })
}

test "an uncovered file is compared with what the deploy found" with scenarios {
  with_four_skies(() => {
    write_file("mods/Guide/map.png", "edited")
    expect output_of("drop game Sharp").starts_with("Links: ")
    expect output_of("status game").starts_with("Guide/map.png has changed since")
  })
}

test "a drop passes over a file that its mod has lost" with scenarios {
  with_four_skies(() => {
    remove_file("mods/Guide/map.png")
    if each(false, true) { symlink("/here/list", "mods/Guide/map.png") }

    are_both_lost = each(false, true)
    if are_both_lost { remove("mods/Retro") }
    _ = output_of("drop game Sharp")
    sky = if are_both_lost { "= Data/Sky.dds" } else { "-> Retro/DATA/SKY.DDS" }
    expect visible_game().has("Data/Sky.dds {sky}")
    expect not output_of("status game").contains("map.png")
  })
}

test "a drop leaves an update's file where a remaining mod has lost its own" with scenarios {
  with_four_mods(() => {
    remove_file("mods/Retro/DATA/SEA.DDS")
    update("Data/Sea.dds", "new sea")
    output = output_of("drop game Sharp")
    expect tree("game/Data") == ["Sea.dds = new sea", "Sky.dds = Data/Sky.dds"]
    expect output == """
      Retro/DATA/SEA.DDS is missing. Deploy again.
      Data/Sea.dds was updated. The older file is in .modlayer/superseded/1/Data/Sea.dds
      Links: 0 made, 2 removed. Originals: 0 stored, 1 put back.
      Deployed: Soft Shade > Guide > Retro

      """
  })
}

test "the status doesn't say that a deploy would link a lost file" with scenarios {
  with_four_mods(() => {
    remove_file("mods/Retro/DATA/SEA.DDS")
    start = "Retro/DATA/SEA.DDS is missing. Deploy again.\n"
      + "Deployed: Sharp > Soft Shade > Guide > Retro\n"
      + "The game has changed since. Deploying again would:\n"
    expect output_of("status game") == "{start}  unlink Data/Sea.dds\n  put back Data/Sea.dds\n"

    update("Data/Sea.dds", "new sea")
    expect output_of("status game") == "{start}  set aside the older original of Data/Sea.dds\n"
  })
}

// Deploying onto the mods folder turns its files into links.
test "a file that has become a link is lost until the next deploy" with scenarios {
  files: List<(Str, [u8])> = [("list", "Sharp\nRetro\nDusk\n"), ("spoil", "Spoil\n")]
  scenarios.run(main.main, autostart: false, files: files, () => {
    for name in ["Sky", "Sea", "Sun"] {
      write_files(["game/Data/{name}.dds", "mods/Retro/Data/{name}.dds"])
    }

    write_files([
      "mods/Sharp/data/sky.dds", "mods/Retro/Data/tex/rock.dds", "mods/Dusk/DATA/SEA.DDS",
    ])
    all_three = "Deployed: Sharp > Retro > Dusk\n"
    expect output_of("deploy game mods list")
      == "Links: 4 made, 0 removed. Originals: 3 stored, 0 put back.\n{all_three}"

    write_file("spoilers/Spoil/Retro/Data/Sun.dds", "spoiled")
    expect output_of("deploy mods spoilers spoil")
      == "Links: 1 made, 0 removed. Originals: 1 stored, 0 put back.\nDeployed: Spoil\n"
    expect output_of("status game") == """
      Retro/Data/Sun.dds is missing. Deploy again.
      Deployed: Sharp > Retro > Dusk
      The game has changed since. Deploying again would:
        unlink Data/Sun.dds
        put back Data/Sun.dds

      """

    for name in ["Sky", "Sea"] {
      write_file("spoilers/Spoil/Retro/Data/{name}.dds", "spoiled")
    }

    expect output_of("deploy mods spoilers spoil")
      == "Links: 2 made, 0 removed. Originals: 2 stored, 0 put back.\nDeployed: Spoil\n"
    rock = links().last()
    expect output_of("drop game Sharp") == """
      Retro/Data/Sea.dds is missing. Deploy again.
      Retro/Data/Sky.dds is missing. Deploy again.
      Retro/Data/Sun.dds is missing. Deploy again.
      Links: 1 made, 3 removed. Originals: 0 stored, 2 put back.
      Deployed: Retro > Dusk

      """
    expect links().last() == rock
      and tree("game/Data") == [
        "Sea.dds -> Dusk/DATA/SEA.DDS",
        "Sky.dds = Data/Sky.dds",
        "Sun.dds = Data/Sun.dds",
        "tex/",
        "tex/rock.dds -> Retro/Data/tex/rock.dds",
      ]
    expect output_of("status game") == "Deployed: Retro > Dusk\n"

    expect output_of("restore mods")
      == "Links: 0 made, 3 removed. Originals: 0 stored, 3 put back.\nNo mods are deployed.\n"
    expect output_of("deploy game mods list")
      == "Links: 3 made, 1 removed. Originals: 2 stored, 0 put back.\n{all_three}"
  })
}

test "a lost file's path falls past the dropped mod, and other lost files" with scenarios {
  with_four_skies(() => {
    remove_file("mods/Sharp/data/sky.dds")
    is_map_lost = each(false, true)
    if is_map_lost { remove_file("mods/Guide/map.png") }
    mod = if is_map_lost { each("Guide", "Soft Shade") } else { "Guide" }
    map_line = if mod == "Guide" { "" } else { "Guide/map.png is missing. Deploy again.\n" }
    expect output_of("drop game '{mod}'")
      .starts_with("{map_line}Sharp/data/sky.dds is missing. Deploy again.\nLinks: ")
    expect visible_game().has("Data/Sky.dds -> Retro/DATA/SKY.DDS")

    write_files(["mods/Sharp/data/sky.dds", "mods/Guide/map.png"])
    _ = output_of("drop game Retro")
    expect visible_game().has("Data/Sky.dds = Data/Sky.dds")
  })
}

test "an empty mods folder costs no link" with scenarios {
  with_four_skies(() => {
    main_host().run_function(() => {
      io.rename_new("mods", "away")
      io.make_folders("mods")
    })

    expect output_of("drop game Sharp").lines()[0]
      == "Links: 1 made, 2 removed. Originals: 0 stored, 0 put back."
    main_host().run_function(() => io.rename("away", "mods"))
    expect tree("game/Data") == ["Sea.dds -> Retro/DATA/SEA.DDS", "Sky.dds -> Guide/map.png"]
  })
}

test "a drop forgets no file that's still overridden, or whose mods folder is away" with scenarios {
  with_four_skies(() => {
    away = each("mods", "mods/Retro")
    rename(away, "away")
    _ = output_of("drop game Sharp")
    rename("away", away)
    expect visible_game().has("Data/Sky.dds -> Guide/map.png")
    _ = output_of("drop game Guide")
    expect visible_game().has("Data/Sky.dds -> Retro/DATA/SKY.DDS")
  })
}

test "a file that can't be looked at isn't taken for lost" with scenarios {
  with_four_skies(() => {
    locked = each("mods/Guide", "mods/Retro")
    chmod(locked, 0)
    expect output_of("drop game Sharp").starts_with("Links: ")
    chmod(locked, 0o755)
    expect tree("game/Data") == ["Sea.dds -> Retro/DATA/SEA.DDS", "Sky.dds -> Guide/map.png"]
  })
}

test "dropping every mod in any order is a restore, even after an update" with scenarios {
  with_four_skies(() => {
    is_updated = each(false, true)
    if is_updated { update("Data/Sky.dds", "new sky") }
    var left: List<Text> = ["Sharp", "Soft Shade", "Guide", "Retro"]
    for at in [each(0..4), each(0..3), each(0..2), 0] {
      _ = output_of("drop game '{left.remove(at)}'")
    }

    if not is_updated {
      expect tree("game") == original_game
      return
    }

    expect visible_game() == original_game.map(line => line.replace("= Data/Sky.dds", "= new sky"))
    expect tree("game/.modlayer").filter(line => not line.ends_with("/"))
      == ["superseded/1/Data/Sky.dds = Data/Sky.dds"]
  })
}

test "a mod that isn't deployed is named as it was typed" with scenarios {
  with_four_mods(() => {
    if each(false, true) { _ = output_of("restore game") }
    typed = each("", "sHar", "Sharp ", "Sharp/", `a "b" \c`, "É".repeat(300))
    expect_refusal("drop game '{typed}'", "no deployed mod is named {typed}")
  })
}

test "any name that the status shows can be dropped" with scenarios {
  with_four_mods(() => {
    (name, typed) = each(
      ("-Dark", "-dark"),
      ("Épée", "éPÉE"),
      ("Sharp > Retro", "sharp > retro"),
      ("A\tB", "a\tb"),
      ("A\tB", "a\u{fffd}b"),
    )
    write_file("mods/{name}/a", "")
    write_file("list", "Sharp\n+{name}\nRetro")
    _ = output_of("deploy game mods list")
    expect output_of("drop game '{typed}'")
      == "Links: 0 made, 1 removed. Originals: 0 stored, 0 put back.\nDeployed: Sharp > Retro\n"
  })
}

test "a link that was moved goes with its mod" with scenarios {
  with_four_mods(() => {
    rename("game/Data/tex/rock.dds", "game/bin/rock.bak")
    _ = output_of("drop game Sharp")
    expect not tree("game").any(line => line.contains("-> Sharp/"))
  })
}

test "an update that clashes with a mod stops only the drop of another" with scenarios {
  with_four_mods(() => {
    remove("game/bin")
    update("bin", "new bin")
    expect_refusal(
      "drop game Sharp",
      `"bin" is a file, but "Soft Shade/Shade64.dll" needs a folder there`,
    )
    for mod in ["'Soft Shade'", "Sharp"] { _ = output_of("drop game {mod}") }
    expect visible_game().has("bin = new bin")
  })
}

test "while a switch is half made, every drop is refused" with scenarios {
  with_four_mods(() => {
    chmod("game/Data/tex", 0o555)
    expect run_command(each("drop game Sharp", "restore game")).exit_code == 1
    chmod("game/Data/tex", 0o755)
    for mod in ["Sharp", "Retro", "Nothing"] {
      expect_refusal("drop game {mod}", "a switch is half made, so run recover first")
    }
  })
}

test "wherever a drop is killed, nothing has changed or recovery finishes it" with scenarios {
  with_four_mods(() => {
    // The second has no steps to take. The last two leave no mod, and so no record.
    (mod, is_alone) = each(("Sharp", false), ("Guide", false), ("Sharp", true), ("Guide", true))
    rest = if is_alone { "" } else { "Retro" }
    write_file("rest", rest)
    write_file("list", "/skip *.txt\n{mod}\n{rest}")
    _ = output_of("deploy game mods rest")
    after = (visible_game(), output_of("status game"))
    _ = output_of("deploy game mods list")
    before = (visible_game(), output_of("status game"))

    was_killed = interrupt_anywhere("drop game {mod}", kill) is not none
    if was_killed and (visible_game(), output_of("status game")) == before { return }

    _ = output_of("recover game")
    expect (visible_game(), output_of("status game")) == after
    if is_alone { expect tree("game") == original_game }
  })
}

// `simulate` tries a kill, a power cut, a full disk and a failing disk at each file operation.
test "whatever interrupts a drop, the update and the overridden files are kept" with scenarios {
  with_four_skies(() => {
    update("Data/Sky.dds", "new sky")
    before = visible_game()
    exit_code = simulate(() => run_command("drop game Sharp").exit_code)
    if exit_code == 0 { power_loss() } else { _ = output_of("recover game") }
    if exit_code != 0 and visible_game() == before { _ = output_of("drop game Sharp") }
    expect tree("game/Data") == ["Sea.dds -> Retro/DATA/SEA.DDS", "Sky.dds -> Guide/map.png"]

    _ = output_of("drop game Guide")
    expect visible_game().has("Data/Sky.dds -> Retro/DATA/SKY.DDS")
    _ = output_of("drop game Retro")
    expect tree("game/Data") == ["Sea.dds = Data/Sea.dds", "Sky.dds = new sky"]
  })
}

// Leaves the record as the build before drops would have saved it.
fn forget_overridden() {
  saved = read_file("game/.modlayer/record.json") else panic("no mods are deployed")
  (start, some(field)) = saved.cut_text(`,"overridden":[`) else panic("the field wasn't saved")
  (_, some(end)) = field.cut(']') else panic("the list has no end")
  write_file("game/.modlayer/record.json", start + end)
}

test "an older build's mod is dropped if it can't be overriding another" with scenarios {
  with_four_mods(() => {
    forget_overridden()
    for mod in ["Guide", "Sharp"] { _ = output_of("drop game {mod}") }
    expect tree("game/Data") == ["Sea.dds -> Retro/DATA/SEA.DDS", "Sky.dds = Data/Sky.dds"]
    for mod in ["Retro", "'Soft Shade'"] { _ = output_of("drop game {mod}") }
    expect tree("game") == original_game
  })
}

test "an older build's mod that may be overriding another needs a deploy first" with scenarios {
  with_four_skies(() => {
    forget_overridden()
    if each(false, true) { _ = output_of("drop game Retro") }
    is_away = each(false, true)
    if is_away { rename("mods", "away") }

    expect_refusal(
      "drop game sharp",
      "an older build didn't record which files Sharp overrides; deploy again, and then drop it",
    )

    if is_away { rename("away", "mods") }

    _ = output_of("deploy game mods list")
    _ = output_of("drop game sharp")
    expect visible_game().has("Data/Sky.dds -> Guide/map.png")
  })
}

test "an older build's lost file is passed over, unless it may be overriding another"
    with scenarios {
  with_four_mods(() => {
    forget_overridden()
    for path in ["Sharp/data/sky.dds", "Retro/DATA/SEA.DDS"] { remove_file("mods/{path}") }
    expect_refusal(
      "drop game Retro",
      "an older build didn't record what a lost file of Sharp overrides; deploy again first",
    )

    _ = output_of("drop game Guide")
    expect tree("game/Data").first_items(2) == ["Sea.dds = Data/Sea.dds", "Sky.dds = Data/Sky.dds"]
  })
}

test "the help shows how to drop a mod" with scenarios {
  with_four_mods(() => {
    expect output_of("--help").lines().any(line => line.trim().starts_with("drop "))
    expect output_of("drop --help").contains("GAME MOD")
  })
}
