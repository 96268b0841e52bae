test "the highest mod wins a path, whatever its case" {
  high = Mod("High", ["data/SKY.dds"])
  low = Mod("Low", ["Data/sky.dds", "Data/sea.dds"])
  expect winners([high, low]).values()
    == [Source { mod: "High", path: "data/SKY.dds" }, Source { mod: "Low", path: "Data/sea.dds" }]
  expect winners([low, high]).values().all(winner => winner.mod == "Low")
}

test "no mods, or empty ones, win nothing" {
  expect winners([]).is_empty() and winners([Mod("Empty", [])]).is_empty()
}

test "a mod can't supply one path twice" {
  expect Mod("Twins", ["a/x", "A/X"]) fails SuppliedTwice { first: "a/x", second: "A/X", .. }
}
