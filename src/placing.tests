// Runs the real main on mods that aren't laid out like the game.
import file_details
import io
import system
import server/scenarios { kill, main_host, remove_file, run_command, write_file }
import ./games { report_of_both, sharp_over_retro, with_both, with_game }
import ./machine {
  Arrival, change_advice, chmod, expect_refusal, interrupt_anywhere, output_of, symlink, tree,
  visible_game, write_files,
}
import ./main

const dark_list = """
  /skip meta.ini
  /skip **/*.psd
  *DLC: Dawn
  Sharp
    /place 10 dark -> Data
    /place 00 Core/ -> Data
    /skip 00 Core/sea.dds
  Retro
  -Old
    /place nowhere -> Data
    /skip *
  +Shade
    /place Shade64.dll -> bin/dxgi.dll
    /place . -> bin

  """

fn with_options(scene: fn()) {
  scenarios.run(main.main, autostart: false, () => {
    write_files([
      "game/Game.exe",
      "game/Data/Sky.dds",
      "game/Data/Sea.dds",
      "mods/Sharp/meta.ini",
      "mods/Sharp/fomod/info.xml",
      "mods/Sharp/00 Core/sky.dds",
      "mods/Sharp/00 Core/sea.dds",
      "mods/Sharp/00 Core/art/sky.PSD",
      "mods/Sharp/10 Dark/SKY.dds",
      "mods/Sharp/20 Bright/sky.dds",
      "mods/Retro/meta.ini",
      "mods/Retro/cover.psd",
      "mods/Retro/DATA/SKY.DDS",
      "mods/Retro/DATA/SEA.DDS",
      "mods/Shade/Meta.ini",
      "mods/Shade/Shade64.dll",
      "mods/Shade/shade.ini",
    ])
    write_file("dark", dark_list)
    write_file("bright", dark_list.replace("10 dark", "20 Bright"))
    scene()
  })
}

const with_dark: List<Text> = [
  "Data/",
  "Data/Sea.dds -> Retro/DATA/SEA.DDS",
  "Data/Sky.dds -> Sharp/10 Dark/SKY.dds",
  "Game.exe = Game.exe",
  "bin/",
  "bin/dxgi.dll -> Shade/Shade64.dll",
  "bin/shade.ini -> Shade/shade.ini",
]

const deployed = "Deployed: Sharp > Retro > Shade\n"

const dark_report = """
  Rank  Mod    Files  Wins
     1  Sharp      1     1
     2  Retro      2     1
     3  Shade      2     2

  Winner  Overrides  Files
  Sharp   Retro          1
  Sharp   (game)         1
  Retro   (game)         1

  Path          Winner > overridden
  DATA/SEA.DDS  Retro > (game)
  Data/SKY.dds  Sharp > Retro > (game)

  """

test "the report and the preview show each path as placed" with scenarios {
  with_options(() => {
    expect output_of("report game mods dark") == dark_report
    expect output_of("preview game mods dark") == """
      make bin/
      store Data/Sea.dds
      store Data/Sky.dds
      link Data/Sky.dds -> /here/mods/Sharp/10 Dark/SKY.dds
      link Data/Sea.dds -> /here/mods/Retro/DATA/SEA.DDS
      link bin/dxgi.dll -> /here/mods/Shade/Shade64.dll
      link bin/shade.ini -> /here/mods/Shade/shade.ini

      """
  })
}

test "a bad rule is named, and changes nothing" with scenarios {
  with_options(() => {
    _ = output_of("deploy game mods dark")
    before = tree("game")
    (list, line) = each(
      ("Retro\n  /place DATA -> .ModLayer/originals/Data\n", 2),
      ("Sharp\n  /place 00 Core -> Data\n  /place 10 Dar -> Data\n", 3),
    )
    write_file("bad", list)
    outcome = run_command("deploy game mods bad")
    expect (outcome.exit_code, outcome.stdout) == (1, "")
    expect outcome.stderr.starts_with("modlayer: line {line} of the list: ")
    expect tree("game") == before
  })
}

// A link's Stat tells it from one that was made again.
fn links_but_the_sky() -> List<io.Stat?> {
  main_host().run_function(() => {
    game = io.Folder.open_to_read("game")
    ["Data/Sea.dds", "bin/dxgi.dll", "bin/shade.ini"].map(link => game.stat(link))
  })
}

test "placed files are deployed, named by their real paths, switched and removed" with scenarios {
  with_options(() => {
    original = tree("game")
    expect output_of("deploy game mods dark")
      == "Links: 4 made, 0 removed. Originals: 2 stored, 0 put back.\n{deployed}"
    expect visible_game() == with_dark

    for path in [
      "Sharp/10 Dark/SKY.dds",
      "Sharp/00 Core/sky.dds",
      "Sharp/00 Core/sea.dds",
      "Shade/Shade64.dll",
    ] {
      write_file("mods/{path}", "edited")
    }

    notices = "Shade/Shade64.dll has changed since it was deployed.\n"
      + "Sharp/10 Dark/SKY.dds has changed since it was deployed.\n{change_advice}"
    expect output_of("status game") == notices + deployed

    others = links_but_the_sky()
    expect output_of("deploy game mods bright")
      == "{notices}Links: 1 made, 1 removed. Originals: 0 stored, 0 put back.\n{deployed}"
    expect visible_game().has("Data/Sky.dds -> Sharp/20 Bright/sky.dds")
    expect links_but_the_sky() == others

    expect output_of("restore game")
      == "Links: 0 made, 4 removed. Originals: 0 stored, 2 put back.\nNo mods are deployed.\n"
    expect tree("game") == original
  })
}

test "skipped twins, clashes and stores don't stop a deploy" with scenarios {
  with_options(() => {
    write_files([
      "game/Data/docs", "mods/Quest/v2/ReadMe.TXT", "mods/Quest/v2/README.txt",
      "mods/Quest/v2/Text/en.txt", "mods/Quest/v2/a.esp", "mods/Quest/v2/Docs/map.png",
      "mods/Quest/.modlayer/record.json",
    ])
    write_file("list", "Quest\n/skip v2/*.txt\n/place V2 -> data\n/skip */docs/\n/skip a.esp\n")
    expect output_of("deploy game mods list")
      == "Links: 2 made, 0 removed. Originals: 0 stored, 0 put back.\nDeployed: Quest\n"
    expect visible_game().filter(line => line.contains(" -> "))
      == ["Data/Text/en.txt -> Quest/v2/Text/en.txt", "Data/a.esp -> Quest/v2/a.esp"]
  })
}

test "a killed change of rules can be finished without the list" with scenarios {
  with_options(() => {
    original = tree("game")

    // The switch turns a folder into a file, and moves a file from one original's place to
    // another's.
    write_file("list", "Shade\n/place . -> bin/dxgi.dll\nRetro\n/place data/sea.dds -> game.exe")
    _ = output_of("deploy game mods list")
    before = visible_game()
    _ = interrupt_anywhere("deploy game mods dark", kill)

    remove_file("dark")
    had_begun = not output_of("status game").starts_with("Deployed: Shade > Retro")
    _ = output_of("recover game")
    expect visible_game() == if had_begun { with_dark } else { before }
    _ = output_of("restore game")
    expect tree("game") == original
  })
}

test "a TO that no disk could hold is refused before the switch begins" with scenarios {
  with_options(() => {
    original = tree("game")
    name = each("a\u{0}b", "x".repeat(256), "é".repeat(128))
    write_file("list", "Retro\nShade\n/place {each(".", "shade.ini")} -> bin/{name}")
    expect run_command("deploy game mods list").stderr
      == "modlayer: line 3 of the list: Linux allows no name that has a NUL or more than 255 bytes\n"
    expect tree("game") == original
  })
}

// A listing uses these private-use characters for bytes, here those of ".." and "é".
test "a TO with an odd name is deployed, and leaves no trace" with scenarios {
  with_options(() => {
    original = tree("game")
    name = each("x".repeat(255), "\u{10fe2e}\u{10fe2e}", "\u{10fec3}\u{10fea9}", `..\..`, "...")
    write_file("list", "Shade\n/place shade.ini -> {name}/{name}")
    expect output_of("deploy game mods list").starts_with("Links: 1 made")
    expect output_of("status game") == "Deployed: Shade\n"
    _ = output_of("restore game")
    expect tree("game") == original
  })
}

test "a skipped file hides nothing, and is named only if it was linked" with scenarios {
  with_game(() => {
    _ = output_of("deploy game mods both")
    write_file("list", "/skip **/sea.*\nSharp\n  /skip DATA/sky.dds\nRetro")
    write_file("mods/Sharp/data/sky.DDS", "patched")
    expect output_of("deploy game mods list")
      == "Sharp/data/sky.DDS has changed since it was deployed.\n{change_advice}"
        + "Links: 1 made, 2 removed. Originals: 0 stored, 1 put back.\n{sharp_over_retro}"
    expect visible_game()[1..3] == ["Data/Sea.dds = game sea", "Data/Sky.dds -> retro sky"]

    write_file("mods/Sharp/data/sky.DDS", "patched again")
    remove_file("mods/Retro/DATA/SEA.DDS")
    expect output_of("status game") == sharp_over_retro
  })
}

// Each of these gets a mod refused, unless it's left out.
type Clutter = link | twins | store_file | full_store | empty_store | locked

fn Clutter.add_in(self, folder: Str) {
  main_host().run_function(() => {
    top = io.Folder.open_or_create(system.any_path(folder))
    match self {
      :link => file_details.make_symlink_below(top, "link", "elsewhere")
      :twins => for name in ["a", "A"] { top.save(name, "") }
      :store_file => top.save(".MODLAYER", "")
      :full_store => {
        top.make_folders(".modlayer")
        top.save(".modlayer/record.json", "")
      }
      :empty_store => top.make_folders(".modlayer/originals")
      :locked => {}
    }
  })

  if self is :locked { chmod(folder, 0) }
}

test "what's left out causes no refusal" with scenarios {
  with_game(() => {
    each(Clutter.all).add_in("mods/Sharp/Extra")
    expect run_command("deploy game mods both").exit_code == 1

    rule = each(
      "/skip extra",
      "/skip extra/*",
      "/skip **/e*a/**/*",
      "/place data -> data",
      "/place extra -> a\n/place . -> .\n/skip extra",
    )
    write_file("list", "Sharp\n{rule}\nRetro")
    expect output_of("report game mods list") == report_of_both
    _ = output_of("deploy game mods list")
    expect visible_game() == with_both
  })
}

test "a mod's .modlayer is let off once all that's in it is skipped" with scenarios {
  with_game(() => {
    Clutter.full_store.add_in("mods/Sharp")
    write_file("list", "/skip **/*.json\nSharp\nRetro")
    expect output_of("report game mods list") == report_of_both
  })
}

test "a mod's .modlayer is refused even if a place would rename it" with scenarios {
  with_game(() => {
    Clutter.full_store.add_in("mods/Sharp")
    write_file("list", "Sharp\n/place {each(".modlayer", ".modlayer/record.json")} -> a")
    expect_refusal("deploy game mods list", `"Sharp/.modlayer": this name is modlayer's own`)
  })
}

test "what loses its name to an earlier place causes no refusal" with scenarios {
  with_game(() => {
    for clutter in [Clutter.link, Clutter.twins] { clutter.add_in("mods/Sharp/Odd") }
    for name in ["a", "link"] { write_file("mods/Sharp/Plain/{name}", "plain") }
    write_file("list", "Sharp\n/place odd -> New\n/place plain -> New")
    expect_refusal(
      "deploy game mods list",
      `"Sharp/Odd/link": a mod may hold only regular files and folders`,
    )

    write_file("list", "Sharp\n/place plain -> New\n/place odd -> New")
    _ = output_of("deploy game mods list")
    expect tree("game/New") == ["a -> plain", "link -> plain"]
  })
}

test "a FROM that can't be placed is refused, even if it would be left out" with scenarios {
  with_game(() => {
    symlink("/here/mods/Retro", "mods/Sharp/to")
    absent = "the mod has no such file or folder to place"
    (place, message) = each(
      ("dat -> a", absent),
      ("data/* -> a", absent),
      ("to/DATA -> a", absent),
      ("data/trees/oak.nif -> .", "a file needs its whole new path, and can't be placed at ."),
    )
    rules = "{each("", "/skip *", "/place . -> a")}\n/place {place}"
    write_file("list", "Sharp\n{rules}")
    for command in ["deploy", "preview", "report"] {
      expect_refusal("{command} game mods list", "line 3 of the list: {message}")
    }

    write_file("list", "Retro\n-Sharp\n{rules}")
    expect output_of("report game mods list") == output_of("report game mods retro")
  })
}

test "a FROM may be empty, or inside what's skipped" with scenarios {
  with_game(() => {
    Arrival.empty_folder.land_at("mods", "Sharp/Empty")
    write_file("list", "Sharp\n/skip data\n/place data/trees/oak.nif -> a\n/place empty -> .")
    expect output_of("preview game mods list") == "Nothing needs to change.\n"
  })
}
