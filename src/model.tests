// Compares the whole program with a plain reading of the spec, over generated games, mods and
// histories.
import file_details
import io
import server/scenarios { kill, main_host, run_command, write_file }
import ./machine { interrupt, output_of, tree, update, visible_game }
import ./main

// These few paths often meet: in another case, or as a file and a folder.
table Place   | path: Str {
  top         | "a"
  top_upper   | "A"
  inner       | "d/a"
  inner_upper | "D/A"
  beside      | "d/b"
  deep        | "D/e/a"
  deep_other  | "d/E/b"
  apart       | "n/a"
  over_deep   | "d/e"
}

type ModName = red | green | blue

type Event =
  | deploy(List<ModName>)
  | killed_deploy(mods: List<ModName>, operation: u8)
  | game_update(pick: u8, changes_case: Bool)

// `owner` is a mod's name, or "game".
data File { owner: Text, path: Text, contents: Text }

data Model { files: List<File> = [] }

fn same(a: Str, b: Str) -> Bool { a.lower_ascii() == b.lower_ascii() }

fn is_above(a: Str, b: Str) -> Bool { b.lower_ascii().starts_with("{a.lower_ascii()}/") }

fn Model.files_of(self, owner: Str) -> List<File> { @files.filter(file => file.owner == owner) }

// Writes a file, unless its owner already has something in the way.
fn Model.install(edit self, owner: Str, path: Str) {
  for other in @files_of(owner) {
    if same(other.path, path) or is_above(other.path, path) or is_above(path, other.path) { return }
  }

  contents = "{owner}'s {path}"
  write_file(if owner == "game" { "game/{path}" } else { "mods/{owner}/{path}" }, contents)
  @files.push(File { owner, path, contents })
}

// Returns what the game should read at each path, or none if one is both a file and a folder.
fn Model.expected(self, order: [Text]) -> List<Text>? {
  var seen = List<File>()
  for owner in order + ["game"] {
    for file in @files_of(owner) {
      if not seen.any(higher => same(higher.path, file.path)) { seen.push(file) }
    }
  }

  if seen.any(a => seen.any(b => is_above(a.path, b.path))) { return none }
  seen.map(file => "{file.path} {if file.owner == "game" { "=" } else { "->" }} {file.contents}")
}

fn in_any_case(lines: [Text]) -> List<Text> {
  lines.filter(line => not line.ends_with("/")).map(line => line.lower_ascii()).sorted()
}

fn game_files() -> List<io.Entry> {
  entries = main_host()
    .run_function(() => io.Folder.open_to_read("game").walk("", folder => folder != ".modlayer"))
  entries.filter(entry => entry.stat.kind is not :folder)
}

// Each link's Stat, which tells it from one that was made again, by its target.
fn links() -> Map<List<u8>, io.Stat> {
  entries = game_files().filter(entry => entry.stat.kind is :link)
  main_host().run_function(() => {
    game = io.Folder.open_to_read("game")
    Map.of(entries, entry => (file_details.link_target_in(game, entry.name), entry.stat))
  })
}

// Writes a list in which the other mods are disabled, and returns the enabled ones.
fn write_list(mods: [ModName]) -> List<Text> {
  var order = List<Text>()
  for mod in mods { order.push_unique(mod.name) }
  disabled = ModName.all.filter(mod => not mods.has(mod)).map(mod => "-{mod.name}")
  write_file("list", (disabled + order).join("\n"))
  order
}

fn Model.deploy(self, mods: [ModName]) {
  (before, links_before) = (visible_game(), links())
  expected = @expected(write_list(mods)) else {
    expect run_command("deploy game mods list").stderr.contains("needs a folder there")
    expect visible_game() == before
    return
  }

  _ = output_of("deploy game mods list")
  expect in_any_case(visible_game()) == in_any_case(expected)
  for target, link in links() {
    if links_before.get(target) is some(earlier) { expect link == earlier }
  }
}

// Replaces one of the game's files or links with a new file.
fn Model.update(edit self, pick: u8, changes_case: Bool, contents: Str) {
  files = game_files()
  if files.is_empty() { return }

  replaced = files[Int(pick) % files.size].name
  last = replaced.size - 1
  path: Text = if changes_case {
    "{replaced[..last]}{replaced[last..].upper_ascii()}"
  } else {
    replaced
  }

  main_host().run_function(() => io.Folder.open_to_edit("game").remove(replaced))
  update(path, contents)

  @files.retain(file => file.owner != "game" or not same(file.path, path))
  @files.push(File { owner: "game", path, contents })
}

// The game's own files and their folders, spelled exactly.
fn Model.original_game(self) -> List<Text> {
  var lines = List<Text>()
  for file in @files_of("game") {
    lines.push("{file.path} = {file.contents}")
    for at, byte in file.path.bytes {
      if byte == '/' { lines.push_unique(file.path[..at + 1]) }
    }
  }

  lines.sorted()
}

test "any history of switches, kills and updates matches the model" (
  game: List<Place>,
  mods: List<(ModName, Place)>,
  history: List<Event>,
) with scenarios {
  scenarios.run(main.main, autostart: false, () => {
    main_host().run_function(() => {
      io.make_folders("game")
      for mod in ModName.all { io.make_folders("mods/{mod.name}") }
    })

    var model = Model {}
    for place in game { model.install("game", place.path) }
    for (mod, place) in mods { model.install(mod.name, place.path) }

    for index, event in history {
      match event {
        :deploy(enabled) => model.deploy(enabled)
        :killed_deploy(enabled, operation) => {
          _ = write_list(enabled)
          _ = interrupt("deploy game mods list", Int(operation) + 1, kill)
        }
        :game_update(pick, changes_case) => model.update(pick, changes_case, "update {index}")
      }
    }

    _ = output_of("restore game")
    expect visible_game().sorted() == model.original_game()
  })
}
