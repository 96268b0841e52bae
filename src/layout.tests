import ./ranking { Mod }
import ./samples { placed_mod, plain_mod }

fn layout_of(survey: Survey, mods: [Mod], made: [Text] = []) -> Layout {
  Layout.of(survey, Originals.of(survey, Set.of(made)), "/mods", ranking.winners(mods))
}

test "a link takes the game's spelling" {
  survey = Survey { files: ["Data/Sky"], folders: Set.of(["Data"]) }
  layout = layout_of(survey, [plain_mod("A", ["DATA/sky", "data/New"])])
  expect layout.links
    == Map.of_pairs([("Data/Sky", "/mods/A/DATA/sky"), ("Data/New", "/mods/A/data/New")])
  expect layout.folders.keys() == ["Data"]
}

test "mods share a new folder, however they spell it" {
  layout = layout_of(Survey {}, [plain_mod("A", ["Maps/Big/a"]), plain_mod("B", ["maps/big/b"])])
  expect layout.links.keys() == ["Maps/Big/a", "Maps/Big/b"]
}

test "a folder that we made keeps its spelling when a higher mod arrives" {
  survey = Survey { folders: Set.of(["maps"]), links: Map.of_pairs([("maps/b", "/mods/B/maps/b")]) }
  layout =
    layout_of(survey, [plain_mod("A", ["Maps/a"]), plain_mod("B", ["maps/b"])], made: ["maps"])
  expect layout.links.keys() == ["maps/a", "maps/b"]
}

test "a link stays where it is when an update adds its folder in another case" {
  (folder, other) = each(("Data", "data"), ("data", "Data"))
  link = each("{folder}/new", "{folder}/made/new")
  survey = Survey {
    links: Map.of_pairs([(link, "/mods/A/{link}"), ("{other}/sky", "/mods/A/DATA/sky")]),
    folders: Set.of(["Data", "data", "{folder}/made"]),
    stored: ["{other}/sky"],
  }

  expect layout_of(survey, [plain_mod("A", [link, "DATA/sky"])], made: ["data/made"]).links
    == survey.links
}

test "an original goes back to its own folder, of two that differ in case" {
  survey = Survey { folders: Set.of(["Data", "data"]), stored: ["Data/a", "data/b"] }
  expect layout_of(survey, []).homes.values() == ["Data/a", "data/b"]
}

test "an original follows a folder whose case an update changed" {
  survey = Survey { folders: Set.of(["DATA"]), stored: ["Data/a", "Gone/b"] }
  expect layout_of(survey, []).homes.values() == ["DATA/a", "Gone/b"]
}

test "a path can't be both a file and a folder" {
  (file, folder) = (plain_mod("A", ["x"]), plain_mod("B", ["X/y"]))
  expect layout_of(Survey {}, each([file, folder], [folder, file])) fails Clash.file_and_folder(
    "A/x",
    "B/X/y",
  )
  expect layout_of(each(Survey { files: ["x"] }, Survey { stored: ["x"] }), [
    folder,
  ]) fails Clash.file_and_folder("x", "B/X/y")
  expect layout_of(Survey { folders: Set.of(["X"]) }, [file]) fails Clash.file_and_folder(
    "A/x",
    "X",
  )
  expect layout_of(Survey { stored: ["X/y"] }, [file]) fails Clash.file_and_folder("A/x", "X/y")
}

test "two of the game's files that differ in case only matter if a mod overrides them" {
  survey = Survey { files: ["README", "readme"] }
  expect layout_of(survey, [plain_mod("A", ["x"])]).links.keys() == ["x"]
  expect layout_of(survey, [plain_mod("A", ["Readme"])]) fails Clash.twins("README", "readme")
}

test "a placed file is linked where it lands, and the game's spelling comes first" {
  survey = Survey { files: ["core"], folders: Set.of(["Data"]) }
  expect layout_of(survey, [placed_mod("A", "core/x", "DATA/New/Y")]).links
    == Map.of_pairs([("Data/New/Y", "/mods/A/core/x")])
  expect layout_of(survey, [placed_mod("A", "x", "data")]) fails Clash.file_and_folder(
    "A/x",
    "Data",
  )
}
