import system { FakeDisk }

with Fs, Disk, FileInfo, FileControl = FakeDisk.new()

fn game_with_store(files: [Str]) -> io.Folder {
  io.make_folders("game/.modlayer")
  for path in files { Fs.files["game/.modlayer/{path}"] = [] }
  io.Folder.open_to_edit("game")
}

table Leftover | path: Str {
  superseded   | "superseded/1/sky"
  draft        | ".partial-tree-of-record"
  hidden_file  | ".directory"
  old_record   | "record.json.bak"
  backup       | "originals (copy)/sky"
}

test "whatever is left in the store, a forgotten record has nothing to finish" (
  leftovers: List<Leftover>,
) {
  game = game_with_store(leftovers.map(leftover => leftover.path))
  forget(game)
  expect Record.load(game) == Record {}
}

test "a store that's empty or in use, but has no record, has a restore to finish" {
  in_use: List<Str> = [
    each("originals/sky", "outgoing/sky", Leftover.draft.path),
    "superseded/1/sky",
  ]
  expect Record.load(game_with_store(each(in_use, []))) == Record { is_finished: false }
}

test "a record reads back as it was saved" (saved: Record) {
  game = io.Folder.open_or_create("game")
  saved.save(game)
  loaded = Record.load(game)
  expect loaded == saved

  // The order decides how a new folder is spelled.
  expect loaded.goal.winners.keys() == saved.goal.winners.keys()
}

test "a record that an earlier build saved can be read" {
  game = game_with_store([])
  goal = `{"library":"/mods","mods":["A"],"winners":{"maps/sky":{"mod":"A","path":"Maps/Sky"}}}`
  game.save(record_file, `{"goal":` + goal + `,"made_folders":["maps"],"is_finished":false}`)
  winners = Map<Text, Source>.of_pairs([("maps/sky", Source { mod: "A", path: "Maps/Sky" })])
  expect Record.load(game) == Record {
    goal: Goal { library: "/mods", mods: ["A"], winners },
    made_folders: Set.of(["maps"]),
    is_finished: false,
  }
}

test "a file that was deployed before there were rules lands at its own path" {
  game = game_with_store([])
  sky = `{"mod":"A","path":"Maps/Sky","stamp":{"size":1,"seconds":2,"nanos":3}}`
  goal = `{"library":"/mods","mods":["A"],"winners":{"maps/sky":` + sky + `}}`
  rest = `"made_folders":[],"is_finished":true,"link_folders":["Maps"]`
  game.save(record_file, `{"goal":` + goal + "," + rest + `}`)
  expect Record.load(game).goal.winners["maps/sky"].in_game() == "Maps/Sky"
}
