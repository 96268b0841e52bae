// Compares the whole program with a plain reading of the spec, over generated games, mods and
// histories.
import file_details
import io
import random
import server/scenarios { kill, main_host, run_command, write_file }
import ./machine { interrupt, output_of, tree, update, visible_game }
import ./main

// These few paths often meet: in another case, or as a file and a folder.
table Place   | path: Str {
  top         | "a"
  top_upper   | "A"
  inner       | "d/a"
  inner_upper | "D/A"
  beside      | "d/b"
  deep        | "D/e/a"
  deep_other  | "d/E/b"
  apart       | "n/a"
  over_deep   | "d/e"
}

type ModName = red | green | blue

type Event =
  | deploy(List<ModName>)
  | killed_deploy(mods: List<ModName>, operation: u8)
  | restore
  | killed_restore(operation: u8)
  | recover
  | game_update(pick: u8, changes_case: Bool)
  | deleted_link(pick: u8)
  | mod_change(ModName, Place)

// `owner` is a mod's name, or "game".
data File { owner: Text, path: Text, contents: Text }

// The enabled mods, and the files that they had when a switch began, both highest rank first.
data Goal { order: List<Text> = [], files: List<File> = [] }

data Model { files: List<File> = [], goal: Goal = Goal {}, is_half_made: Bool = false }

fn same(a: Str, b: Str) -> Bool { a.lower_ascii() == b.lower_ascii() }

fn is_above(a: Str, b: Str) -> Bool { b.lower_ascii().starts_with("{a.lower_ascii()}/") }

fn Model.files_of(self, owner: Str) -> List<File> { @files.filter(file => file.owner == owner) }

// Writes a file, unless its owner already has something in the way.
fn Model.install(edit self, owner: Str, path: Str) {
  for other in @files_of(owner) {
    if same(other.path, path) or is_above(other.path, path) or is_above(path, other.path) { return }
  }

  contents = "{owner}'s {path}"
  remove_from(folder_of(owner), path)  // An empty folder may be left there.
  write_file("{folder_of(owner)}/{path}", contents)
  @files.push(File { owner, path, contents })
}

fn folder_of(owner: Str) -> Text {
  if owner == "game" { "game" } else { "mods/{owner}" }
}

fn remove_from(folder: Str, path: Str) {
  main_host().run_function(() => io.Folder.open_to_edit(".").remove_tree("{folder}/{path}"))
}

// Adds a file to a mod, or removes it if it's already there.
fn Model.change_mod(edit self, owner: Str, path: Str) {
  at = @files.find_where(file => file.owner == owner and file.path == path)
    else return @install(owner, path)

  remove_from(folder_of(owner), path)
  @files.remove(at)
}

fn Model.goal_of(self, order: [Text]) -> Goal {
  Goal { order: copy order, files: order.flat_map(owner => @files_of(owner)) }
}

// Returns the file that the game should read at each path, or none if one is both a file and a
// folder.
fn Model.expected(self, goal: Goal) -> List<File>? {
  var seen = List<File>()
  for file in goal.files + @files_of("game") {
    if not seen.any(higher => same(higher.path, file.path)) { seen.push(file) }
  }

  if seen.any(a => seen.any(b => is_above(a.path, b.path))) { none } else { seen }
}

// Recovery links a file even if its mod has lost it since.
fn Model.line_for(self, file: File) -> Text {
  if file.owner == "game" { return "{file.path} = {file.contents}" }
  "{file.path} -> {if @files.has(file) { file.contents[..] } else { "(nothing)" }}"
}

fn in_any_case(lines: [Text]) -> List<Text> {
  lines.filter(line => not line.ends_with("/")).map(line => line.lower_ascii()).sorted()
}

fn game_files() -> List<io.Entry> {
  entries = main_host()
    .run_function(() => io.Folder.open_to_read("game").walk("", folder => folder != ".modlayer"))
  entries.filter(entry => entry.stat.kind is not :folder)
}

// Each link's Stat, which tells it from one that was made again, by its target.
fn links() -> Map<List<u8>, io.Stat> {
  entries = game_files().filter(entry => entry.stat.kind is :link)
  main_host().run_function(() => {
    game = io.Folder.open_to_read("game")
    Map.of(entries, entry => (file_details.link_target_in(game, entry.name), entry.stat))
  })
}

// Writes a list in which the other mods are disabled, and returns the enabled ones.
fn write_list(mods: [ModName]) -> List<Text> {
  var order = List<Text>()
  for mod in mods { order.push_unique(mod.name) }
  disabled = ModName.all.filter(mod => not mods.has(mod)).map(mod => "-{mod.name}")
  write_file("list", (disabled + order).join("\n"))
  order
}

// Runs a command that should take the game to `goal`, unless that has a clash.
fn Model.switch(edit self, arguments: Str, goal: Goal) {
  (before, links_before) = (visible_game(), links())
  if @expected(goal) is none {
    expect run_command(arguments).stderr.contains("needs a folder there")
    expect visible_game() == before
    return
  }

  _ = output_of(arguments)
  @goal = goal
  @finish()
  for target, link in links() {
    if links_before.get(target) is some(earlier) { expect link == earlier }
  }
}

// Checks a game whose switch has just finished.
fn Model.finish(edit self) {
  @is_half_made = false
  expected = @expected(@goal) else panic("a goal that has a clash was deployed")
  expect in_any_case(visible_game()) == in_any_case(expected.map(file => @line_for(file)))
  expect output_of("status game")
    == if @goal.order.is_empty() {
      "No mods are deployed.\n"
    } else {
      "Deployed: {@goal.order.join(" > ")}\n"
    }
}

fn saved_record() -> io.Stat? {
  main_host().run_function(() => io.stat("game/.modlayer/record.json"))
}

// A killed switch has either saved its goal, or changed nothing.
fn Model.kill_switch(edit self, arguments: Str, goal: Goal, operation: u8) {
  (before, record_before) = (visible_game(), saved_record())
  _ = interrupt(arguments, Int(operation) + 1, kill)
  record = saved_record()
  if record == record_before {
    expect visible_game() == before
    if record is not none { return }
  } else {
    @goal = goal
  }

  @is_half_made = output_of("status game").contains("is half made")
  if not @is_half_made { @finish() }
}

fn Model.recover(edit self) {
  if @is_half_made { return @switch("recover game", @goal) }

  before = tree("game")
  expect output_of("recover game") == "There's no switch to finish.\n"
  expect tree("game") == before
}

fn delete_link(pick: u8) {
  found = game_files().filter(entry => entry.stat.kind is :link)
  if not found.is_empty() { remove_from("game", found[Int(pick) % found.size].name) }
}

// Replaces one of the game's files or links with a new file.
fn Model.update(edit self, pick: u8, changes_case: Bool, contents: Str) {
  files = game_files()
  if files.is_empty() { return }

  replaced = files[Int(pick) % files.size].name
  last = replaced.size - 1
  path: Text = if changes_case {
    "{replaced[..last]}{replaced[last..].upper_ascii()}"
  } else {
    replaced
  }

  remove_from("game", replaced)
  update(path, contents)

  @files.retain(file => file.owner != "game" or not same(file.path, path))
  @files.push(File { owner: "game", path, contents })
}

// The game's own files and their folders, spelled exactly.
fn Model.original_game(self) -> List<Text> {
  var lines = List<Text>()
  for file in @files_of("game") {
    lines.push("{file.path} = {file.contents}")
    for at, byte in file.path.bytes {
      if byte == '/' { lines.push_unique(file.path[..at + 1]) }
    }
  }

  lines.sorted()
}

fn check_history(game: [Place], mods: [(ModName, Place)], history: [Event]) {
  scenarios.run(main.main, autostart: false, () => {
    main_host().run_function(() => {
      io.make_folders("game")
      for mod in ModName.all { io.make_folders("mods/{mod.name}") }
    })

    var model = Model {}
    for place in game { model.install("game", place.path) }
    for (mod, place) in mods { model.install(mod.name, place.path) }

    for index, event in history {
      mods_before = tree("mods")
      match event {
        :deploy(enabled) =>
          model.switch("deploy game mods list", model.goal_of(write_list(enabled)))
        :killed_deploy(enabled, operation) =>
          model.kill_switch("deploy game mods list", model.goal_of(write_list(enabled)), operation)
        :restore => model.switch("restore game", Goal {})
        :killed_restore(operation) => model.kill_switch("restore game", Goal {}, operation)
        :recover => model.recover()
        :game_update(pick, changes_case) => model.update(pick, changes_case, "update {index}")
        :deleted_link(pick) => delete_link(pick)
        :mod_change(mod, place) => model.change_mod(mod.name, place.path)
      }

      expect event is :mod_change(_, _) or tree("mods") == mods_before
    }

    model.switch("restore game", Goal {})
    expect visible_game().sorted() == model.original_game()
  })
}

test "any history of switches, kills and updates matches the model" (
  game: List<Place>,
  mods: List<(ModName, Place)>,
  history: List<Event>,
) with scenarios {
  check_history(game, mods, history)
}

// Most generated histories are short, and their kills come early. In these, a switch is usually
// followed by changes that meet its links.
test "so does a long history" (seed: u64) with scenarios {
  var rng = random.new(seed)
  game = List.filled_by(rng.below(4), _ => any_place(edit rng))
  mods = List.filled_by(8, _ => (any_mod(edit rng), any_place(edit rng)))
  check_history(game, mods, List.filled_by(30, _ => any_event(edit rng)))
}

fn any_place(edit rng: random.Rng) -> Place { Place.all[rng.below(Place.all.size)] }

fn any_mod(edit rng: random.Rng) -> ModName { ModName.all[rng.below(ModName.all.size)] }

fn any_event(edit rng: random.Rng) -> Event {
  mods = List.filled_by(1 + rng.below(3), _ => any_mod(edit rng))
  (number, place) = (u8(rng.below(200)), any_place(edit rng))
  match rng.below(14) {
    0..=3 => :deploy(mods)
    4 | 5 => :killed_deploy(mods, number)
    6 => :restore
    7 => :killed_restore(number)
    8 | 9 => :recover
    10 | 11 => :game_update(number, rng.below(2) == 0)
    12 => :deleted_link(number)
    else => :mod_change(mods[0], place)
  }
}
