// Runs the real main on a game that changed between switches. Not every change is an update.
import file_details
import io
import server/scenarios { kill, main_host, read_file, write_file }
import ./games { with_both, with_game }
import ./machine { Arrival, interrupt, output_of, tree, update, visible_game, write_files }
import ./main

test "an update's file is the new original, and the older one is kept" with scenarios {
  with_game(() => {
    _ = output_of("deploy game mods both")
    update("Data/Sky.dds", "new sky")
    update("Data/Trees/oak.nif", "new oak")
    if each(false, true) {
      expect output_of("deploy game mods both").lines()[0]
        == "Data/Sky.dds was updated. The older file is in .modlayer/superseded/1/Data/Sky.dds"
      expect visible_game() == with_both
    }

    _ = output_of("restore game")
    expect tree("game").filter(line => not line.ends_with("/")) == [
      ".modlayer/superseded/1/Data/Sky.dds = game sky",
      "Data/Sea.dds = game sea",
      "Data/Sky.dds = new sky",
      "Data/Trees/oak.nif = new oak",
      "game.exe = game",
    ]
  })
}

test "the game may reuse the name of a folder that was once made for links" with scenarios {
  with_game(() => {
    _ = output_of("deploy game mods sharp")
    _ = output_of(each("deploy game mods retro", "restore game"))
    expect not visible_game().has("Data/Trees/")

    main_host().run_function(() => io.make_folders("game/Data/Trees"))
    if each(false, true) { _ = output_of("deploy game mods both") }
    _ = output_of("restore game")
    expect visible_game().has("Data/Trees/")
  })
}

// Players make such links for a game that's careless about case.
test "a link that gives an original a name in another case is no update" with scenarios {
  with_game(() => {
    _ = output_of("deploy game mods sharp")
    (alias, target) = each(("data", "Data"), ("Data/sky.dds", "Sky.dds"))
    main_host().run_function(() => {
      file_details.make_symlink_below(io.Folder.open_to_edit("game"), alias, target)
    })

    _ = output_of("restore game")
    expect read_file("game/Data/Sky.dds") == "game sky"
  })
}

test "a new folder beside a link, with its name in another case, is no update" with scenarios {
  with_game(() => {
    write_file("game/quest", "game quest")
    write_file("mods/Sharp/quest", "sharp quest")
    _ = output_of("deploy game mods sharp")
    write_file("game/Quest/log", "played")

    _ = output_of("restore game")
    expect read_file("game/quest") == "game quest"
  })
}

// Each is an overridden file of the game's, or a folder above one, in another case.
table Respelling | path: Str         | is_of_file: Bool {
  top_file       | "Quest"           | true
  deep_file      | "Data/Maps/WORLD" | true
  top_folder     | "data"            | false
  deep_folder    | "Data/maps"       | false
}

// The folder "unmodded" gets the same files as the game, and is never deployed to.
test "while no link is replaced, a restore leaves what the game would be without mods" (
  additions: Map<Respelling, Arrival>,
  killed_at: u8,
) with scenarios {
  scenarios.run(main.main, autostart: false, files: [("list", "Mod")], () => {
    for top in ["game", "unmodded", "mods/Mod"] {
      for path in ["quest", "Data/sky", "Data/Maps/world"] {
        write_file("{top}/{path}", if top == "mods/Mod" { "mod" } else { path })
      }
    }

    _ = output_of("deploy game mods list")
    for name, addition in additions {
      if name.is_of_file and addition is :file { continue }  // That would be an update.
      addition.land_at("game", name.path)
      addition.land_at("unmodded", name.path)
    }

    _ = interrupt("restore game", Int(killed_at) + 1, kill)
    _ = output_of("restore game")
    expect tree("game") == tree("unmodded")
  })
}

test "a real file beside a link, with its name in another case, is an update" with scenarios {
  lists: List<(Str, [u8])> = [
    ("list.txt", "# From Windows\r\n+SHARP\r\n-Uninstalled\r\n"),
    ("none.txt", "-Sharp\n"),
  ]
  scenarios.run(main.main, autostart: false, files: lists, () => {
    write_files([
      "game/Data/Sky.dds",
      "game/Data/Sea.dds",
      "mods/Sharp/data/sky.dds",
      "mods/Sharp/data/sea.dds",
      "mods/Sharp/data/tex/hd/rock.dds",
    ])
    expect output_of("deploy game mods list.txt")
      == "Links: 3 made, 0 removed. Originals: 2 stored, 0 put back.\nDeployed: Sharp\n"
    expect output_of("recover game") == "There's no switch to finish.\n"

    write_file("game/Data/SKY.DDS", "new sky")
    expect output_of("preview game mods none.txt") == """
      set aside the older original of Data/Sky.dds
      unlink Data/Sea.dds
      unlink Data/Sky.dds
      unlink Data/tex/hd/rock.dds
      remove Data/tex/hd/
      remove Data/tex/
      put back Data/Sea.dds

      """
    expect output_of("restore game") == """
      Data/Sky.dds was updated. The older file is in .modlayer/superseded/1/Data/Sky.dds
      Links: 0 made, 3 removed. Originals: 0 stored, 1 put back.
      No mods are deployed.

      """
    expect tree("game/Data") == ["SKY.DDS = new sky", "Sea.dds = Data/Sea.dds"]
  })
}
