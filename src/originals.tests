test "a stored file is an original, whether or not its link is still there" {
  var survey = Survey { folders: Set.of(["Data"]), stored: ["Data/Sky"] }
  if each(true, false) { survey.links["Data/Sky"] = "/mods/A/data/sky" }
  originals = Originals.of(survey, Set())
  expect originals.files["data/sky"] == ["Data/Sky"] and originals.superseded.is_empty()
}

test "a real file in its place, in any case, is the new original" {
  updated = each("Sky", "SKY")
  originals = Originals.of(Survey { files: [updated], stored: ["Sky"] }, Set())
  expect originals.files["sky"] == [updated] and originals.superseded.keys() == ["Sky"]
}

test "an update may turn a file into a folder, or a folder into a file" {
  survey = Survey { files: ["b"], folders: Set.of(["a"]), stored: ["a", "b/c"] }
  expect Originals.of(survey, Set()).superseded.keys() == ["a", "b/c"]
}

test "a folder that we made is the game's while it has something of the game's in it" {
  made = Set<Text>.of(["empty", "saves", "cache", "updated"])
  survey = Survey {
    files: ["saves/1"],
    folders: Set.of(["empty", "saves", "cache", "cache/shaders", "updated"]),
    stored: ["updated/x"],
  }

  expect Originals.of(survey, made).folders
    == Set.of(["saves", "cache", "cache/shaders", "updated"])
}
