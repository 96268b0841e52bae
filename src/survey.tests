import system { FakeDisk }
import unix { FileControl }

with Fs, Disk, FileInfo, FileControl = FakeDisk.new()

fn game_with(files: [Str], links: [(Str, Str)]) -> io.Folder {
  for path in files { Fs.files["game/{path}"] = [] }
  game = io.Folder.open_or_create("game")
  for (name, target) in links {
    expect FileControl.any_link_in(target, game.handle, name) is :done
  }

  game
}

test "only a link with the mark is ours" {
  game = game_with(
    ["Data/a", ".modlayer/originals/ours", ".modlayer/record.json"],
    [("ours", "/./././mods/A/x"), ("by_hand", "/mods/A/x"), ("odd", "/././../x")],
  )
  expect Survey.of(game) == Survey {
    links: Map.of_pairs([("ours", "/mods/A/x")]),
    files: ["Data/a", "by_hand", "odd"],
    other_links: Set.of(["by_hand", "odd"]),
    folders: Set.of(["Data"]),
    stored: ["ours"],
    vacant: Set.of(["ours"]),
  }
}

test "a game that has another deployment inside it is refused" {
  expect Survey.of(game_with(["Data/.modlayer/record.json"], [])) fails Overlap.inner_store(_)
}

test "a folder inside a deployed game is refused" {
  expect Survey.of(game_with([], [("x", "/./././mods/A/x")])) fails Overlap.link_without_store(_)
}
