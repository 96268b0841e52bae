fn arranged(places: [(Text, Text)], paths: [Text], skips: [Text] = []) -> List<Text> {
  rules = Rules {
    skips: skips.map(skip => Pattern(skip)),
    places: places.map(((from, to)) => Place(1, from, to)),
  }

  rules.arrange(paths).map(landing => "{landing.path} -> {landing.in_game}")
}

test "with no place, a file lands at its own path" {
  expect arranged([], ["a/B", "c"], skips: ["c"]) == ["a/B -> a/B"]
}

test "a folder's contents go below TO, and a file goes to TO" {
  expect arranged([("a/b", "X/y")], ["A/B/c/D"]) == ["A/B/c/D -> X/y/c/D"]
  expect arranged([("a/b", "X/y")], ["A/B"]) == ["A/B -> X/y"]
  expect arranged([("", "X")], ["a/b"]) == ["a/b -> X/a/b"]
  expect arranged([("a", "")], ["a/b"]) == ["a/b -> b"]
}

test "FROM may have more or fewer bytes in another case" {
  (from, folder) = each(("k", "\u{212a}"), ("\u{212a}", "k"))  // That's the sign for kelvins.
  expect arranged([(from, "X")], ["{folder}/abc"]) == ["{folder}/abc -> X/abc"]
}

test "the first place that covers a file takes it, and one that none covers is left out" {
  expect arranged([("a/b", "X"), ("a", "Y"), ("a/c", "Z")], ["a/a", "a/b", "a/c", "ab", "b/a"])
    == ["a/b -> X", "a/a -> Y/a", "a/c -> Y/c"]
}

test "the earlier place wins a name, and the other file goes nowhere" {
  expect arranged([("b", "X"), ("a", "x"), ("", "Rest")], ["a/f", "a/F", "b/F"]) == ["b/F -> X/F"]
}

test "a skipped file takes no name" {
  expect arranged([("b", "X"), ("a", "X")], ["a/f", "b/f"], skips: ["b"]) == ["a/f -> X/f"]
}

test "a skip goes by the mod's own paths" {
  expect arranged([("a", "X")], ["a/f"], skips: ["x", "f"]) == ["a/f -> X/f"]
}

test "neither of two twins in one place beats the other" {
  expect arranged([("a", "X"), ("b", "X")], ["a/F", "A/f", "b/f"]) == ["a/F -> X/F", "A/f -> X/f"]
}
