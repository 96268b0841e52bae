test "a switch touches only what differs" {
  now = Survey {
    links: Map.of_pairs([
      ("same", "/A/same"),
      ("other", "/A/other"),
      ("old/deep/x", "/A/x"),
      ("back", "/A/back"),
    ]),
    files: ["covered", "plain", "updated"],
    folders: Set.of(["old", "old/deep"]),
    stored: ["same", "other", "back", "updated"],
  }

  wanted = Layout {
    links: Map.of_pairs([
      ("same", "/A/same"),
      ("other", "/B/other"),
      ("new/deep/y", "/B/y"),
      ("covered", "/B/covered"),
    ]),
    homes: Map.of_pairs([("same", "same"), ("other", "other"), ("back", "back")]),
    folders: Set.of(["new/deep", "new"]),
  }

  expect Plan.between(now, wanted) == Plan {
    supersede: ["updated"],
    unlink: ["other", "old/deep/x", "back"],
    remove_folders: ["old/deep", "old"],
    make_folders: ["new", "new/deep"],
    store: ["covered"],
    put_back: Map.of_pairs([("back", "back")]),
    link: Map.of_pairs([("other", "/B/other"), ("new/deep/y", "/B/y"), ("covered", "/B/covered")]),
  }
}

test "a game that's already right needs no steps" (links: Map<Text, Text>, folders: Set<Text>) {
  expect Plan.between(Survey { links, folders }, Layout { links, homes: Map(), folders }).is_empty()
}
