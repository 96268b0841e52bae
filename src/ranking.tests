import ./samples { placed_mod, plain_mod }

test "the highest mod wins a path, whatever its case" {
  high = plain_mod("High", ["data/SKY.dds"])
  low = plain_mod("Low", ["Data/sky.dds", "Data/sea.dds"])
  expect winners([high, low]).values()
    == [Source { mod: "High", path: "data/SKY.dds" }, Source { mod: "Low", path: "Data/sea.dds" }]
  expect winners([low, high]).values().all(winner => winner.mod == "Low")
}

test "no mods, or empty ones, win nothing" {
  expect winners([]).is_empty() and winners([plain_mod("Empty", [])]).is_empty()
}

test "a mod can't supply one path twice" {
  expect plain_mod("Twins", ["a/x", "A/X"]) fails SuppliedTwice { first: "a/x", second: "A/X", .. }
}

test "ranks go by where files land" {
  won = winners([placed_mod("High", "a", "B"), plain_mod("Low", ["a", "b"])])
  expect won.map((key, winner) => "{key} {winner.in_library()}") == ["b High/a", "a Low/a"]
}

test "the overridden files are all but the winners, highest rank first" {
  mods = [plain_mod("High", ["a"]), placed_mod("Middle", "b", "A"), plain_mod("Low", ["a", "b"])]
  expect overridden(mods, winners(mods)).map(file => file.in_library()) == ["Middle/b", "Low/a"]
}
