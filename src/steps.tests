import file_details
import system { FakeDisk }
import ./survey { Survey }

with Fs, Disk, FileInfo, FileControl = FakeDisk.new()

fn game_with(files: [(Str, Str)]) -> io.Folder {
  for (path, contents) in files { Fs.files["game/{path}"] = copy contents.bytes }
  io.Folder.open_or_create("game")
}

test "an original that's stored and put back is the same file" {
  game = game_with([("Data/sky", "sky")])
  before = game.stat("Data/sky")
  links = Map<Text, Text>.of_pairs([("Data/sky", "/mods/A/sky"), ("New/x", "/mods/A/x")])
  _ = apply(game, Plan { make_folders: ["New"], store: ["Data/sky"], link: links })
  expect Survey.of(game) == Survey {
    links,
    folders: Set.of(["Data", "New"]),
    stored: ["Data/sky"],
    vacant: Set.of(["Data/sky"]),
    stored_folders: ["Data"],
  }

  put_back = Map<Text, Text>.of_pairs([("Data/sky", "Data/sky")])
  _ = apply(game, Plan { unlink: links.keys(), remove_folders: ["New"], put_back })
  expect Survey.of(game) == Survey { files: ["Data/sky"], folders: Set.of(["Data"]) }
  expect game.stat("Data/sky") == before
}

test "each superseded version gets a place of its own" {
  for version in 1..=2 {
    game = game_with([(".modlayer/originals/sky", "sky {version}")])
    expect apply(game, Plan { supersede: ["sky"] })
      == [Superseded { path: "sky", kept_at: ".modlayer/superseded/{version}/sky" }]
  }

  expect io.read_text("game/.modlayer/superseded/1/sky") == "sky 1"
}

test "a file that superseded a whole folder can be stored in its place" {
  game = game_with([("Data", "new"), (".modlayer/originals/Data/sky", "old")])
  superseded = apply(game, Plan { supersede: ["Data/sky"], store: ["Data"] })
  expect superseded.map(file => game.read_text(file.kept_at)) == ["old"]
  expect game.read_text(".modlayer/originals/Data") == "new"
}

test "even a wrong plan overwrites nothing" {
  game = game_with([("sky", "new"), (".modlayer/originals/sky", "old")])
  plan = each(
    Plan { store: ["sky"] },
    Plan { put_back: Map.of_pairs([("sky", "sky")]) },
    Plan { link: Map.of_pairs([("sky", "/mods/A/sky")]) },
  )
  expect apply(game, plan) fails io.Error { reason: :exists, .. }
  expect game.read_text("sky") == "new" and game.read_text(".modlayer/originals/sky") == "old"
}

test "a real file that has just replaced a link isn't deleted in its place" {
  game = game_with([("Data/sky", "new")])
  expect apply(game, Plan { unlink: ["Data/sky"], remove_folders: ["Data"] }).is_empty()
  expect game.read_text("Data/sky") == "new"
}

test "an outgoing file whose place has been taken again is kept" {
  game = game_with([(".modlayer/outgoing/Data/sky", "new"), (each("Data/sky", "Data"), "newer")])
  expect clear_outgoing(game).map(file => game.read_text(file.kept_at)) == ["new"]
}

test "an outgoing file goes back, whether or not its folder is still there" {
  game = game_with([(".modlayer/outgoing/Data/sky", "new"), (each("Data/sea", "sea"), "sea")])
  expect clear_outgoing(game).is_empty()
  expect game.read_text("Data/sky") == "new" and not game.exists(outgoing_folder)
}

test "an outgoing link that isn't ours goes back" {
  game = game_with([("libgame.so.1", "")])
  game.make_folders(outgoing_folder)
  file_details.make_symlink_below(game, "{outgoing_folder}/libgame.so", "libgame.so.1")
  expect clear_outgoing(game).is_empty()
  expect file_details.link_target_in(game, "libgame.so") == "libgame.so.1".bytes
}

// Supersedes a file from either of the store's folders, and returns the contents that were kept.
fn kept_after_superseding(game: io.Folder, folder: Str, path: Str) -> List<Text> {
  superseded = if folder == outgoing_folder {
    clear_outgoing(game)
  } else {
    apply(game, Plan { supersede: [path] })
  }

  expect not game.exists(folder)
  superseded.map(file => game.read_text(file.kept_at))
}

test "an older file is kept, even if its update has the same size, time or contents" {
  (folder, update) = (each(originals_folder, outgoing_folder), each("new", "old"))
  game = game_with([("{folder}/sky", "old"), ("sky", update)])
  expect game.stat("sky")?.modified == game.stat("{folder}/sky")?.modified
  expect kept_after_superseding(game, folder, "sky") == ["old"]
  expect game.read_text("sky") == update
}

test "a second name that a power cut left is no older file" {
  folder = each(originals_folder, outgoing_folder)
  game = game_with([("{folder}/sky", "only")])
  file_details.make_hard_link_in(game, "{folder}/sky", "sky")
  expect kept_after_superseding(game, folder, "sky").is_empty()
  expect game.read_text("sky") == "only" and not game.exists(superseded_folder)
}

test "an older file is kept, even if its place now leads back to it through a link" {
  folder = each(originals_folder, outgoing_folder)
  game = game_with([("{folder}/Data/sky", "old")])
  file_details.make_symlink_below(game, "Data", "{folder}/Data")
  expect kept_after_superseding(game, folder, "Data/sky") == ["old"]
}

test "a link on another disk is deleted under a name that's free" {
  taken = "Dlc/{aside_name}1"
  game = game_with([(taken, "kept")])
  Fs.mount("game/Dlc")
  make_link(game, "Dlc/extra", "/mods/A/extra")
  _ = apply(game, Plan { unlink: ["Dlc/extra"] })
  expect Survey.of(game) == Survey { files: [taken], folders: Set.of(["Dlc"]) }
}
