import system { FakeDisk }
import ./survey { Survey }

with Fs, Disk, FileInfo, FileControl = FakeDisk.new()

fn game_with(files: [(Str, Str)]) -> io.Folder {
  for (path, contents) in files { Fs.files["game/{path}"] = copy contents.bytes }
  io.Folder.open_or_create("game")
}

test "an original that's stored and put back is the same file" {
  game = game_with([("Data/sky", "sky")])
  before = game.stat("Data/sky")
  links = Map<Text, Text>.of_pairs([("Data/sky", "/mods/A/sky"), ("New/x", "/mods/A/x")])
  _ = apply(game, Plan { make_folders: ["New"], store: ["Data/sky"], link: links })
  expect Survey.of(game) == Survey { links, folders: Set.of(["Data", "New"]), stored: ["Data/sky"] }

  put_back = Map<Text, Text>.of_pairs([("Data/sky", "Data/sky")])
  _ = apply(game, Plan { unlink: links.keys(), remove_folders: ["New"], put_back })
  expect Survey.of(game) == Survey { files: ["Data/sky"], folders: Set.of(["Data"]) }
  expect game.stat("Data/sky") == before
}

test "each superseded version gets a place of its own" {
  for version in 1..=2 {
    game = game_with([(".modlayer/originals/sky", "sky {version}")])
    expect apply(game, Plan { retire: ["sky"] })
      == [Retired { path: "sky", kept_at: ".modlayer/superseded/{version}/sky" }]
  }

  expect io.read_text("game/.modlayer/superseded/1/sky") == "sky 1"
}

test "even a wrong plan overwrites nothing" {
  game = game_with([("sky", "new"), (".modlayer/originals/sky", "old")])
  plan = each(
    Plan { store: ["sky"] },
    Plan { put_back: Map.of_pairs([("sky", "sky")]) },
    Plan { link: Map.of_pairs([("sky", "/mods/A/sky")]) },
  )
  expect apply(game, plan) fails io.Error { reason: :exists, .. }
  expect game.read_text("sky") == "new" and game.read_text(".modlayer/originals/sky") == "old"
}

test "a real file that has just replaced a link isn't deleted in its place" {
  game = game_with([("Data/sky", "new")])
  expect apply(game, Plan { unlink: ["Data/sky"], remove_folders: ["Data"] }).is_empty()
  expect game.read_text("Data/sky") == "new"
}

test "an outgoing file whose place has been taken again is kept" {
  game = game_with([(".modlayer/outgoing/Data/sky", "new"), (each("Data/sky", "Data"), "newer")])
  expect clear_outgoing(game).map(file => game.read_text(file.kept_at)) == ["new"]
}
