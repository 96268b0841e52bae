// Compares the whole program with a plain reading of the spec, over generated games, mods and
// histories.
import file_details
import io
import random
import system
import server/scenarios { kill, main_host, run_command, write_file }
import ./machine {
  change_advice, expect_refusal, holds_mods, interrupt, move_and_link, move_back, moved_message,
  output_of, remove, tree, update, visible_game,
}
import ./main

// These few paths often meet: in another case, or as a file and a folder.
table Place   | path: Str {
  top         | "a"
  top_upper   | "A"
  inner       | "d/a"
  inner_upper | "D/A"
  beside      | "d/b"
  deep        | "D/e/a"
  deep_other  | "d/E/b"
  apart       | "n/a"
  over_deep   | "d/e"
  over_apart  | "n"
}

type ModName = red | green | blue

// A FROM or a TO.
table End    | path: Str {
  top        | "."
  file       | "a"
  file_upper | "A"
  folder     | "d"
  inner      | "D/a"
  deep       | "D/E"
  apart      | "N"
}

// `covered` lists the paths above that a pattern leaves out, in lower case.
table Skip | pattern: Str | covered: Str {
  top      | "A"          | "a"
  anywhere | "**/b"       | "d/b d/e/b"
  folder   | "*/e/"       | "d/e d/e/a d/e/b"
  inside   | "n/*"        | "n/a"
  below    | "d/**/a"     | "d/a d/e/a"
}

type Rule = skip(Skip) | place(from: End, to: End)

type Event =
  | deploy(List<ModName>)
  | killed_deploy(mods: List<ModName>, operation: u8)
  | drop(ModName)
  | killed_drop(mod: ModName, operation: u8)
  | restore
  | killed_restore(operation: u8)
  | recover
  | status
  | report(List<ModName>)
  | game_update(pick: u8, changes_case: Bool)
  | new_game_file(Place)
  | new_game_folder(Place)
  | deleted_link(pick: u8)
  | moved_folder(pick: u8)
  | mod_change(ModName, Place)
  | mod_edit(pick: u8, Edit)
  | new_rules(ModName, List<Rule>)
  | new_common_skip(Skip?)

// What a write adds to a mod's file, and to its time in nanoseconds.
table Edit | added: Str | later_by: Int {
  usual    | "+"        | 1_000_000_000
  longer   | "+"        | 0
  newer    | ""         | 1
  older    | ""         | -1
  unseen   | ""         | 0
}

// `owner` is a mod's name, or "game". Only a mod's files are given their `modified` time.
// Once a file is placed, `path` is where it lands, and `from` is its path in the mod.
data File { owner: Text, path: Text, contents: Text, modified: Int = 0, from: Text? = none }

fn File.real_path(self) -> Text { @from else @path }

fn File.name(self) -> Text { "{@owner}/{@real_path()}" }

// The enabled mods, and the files that they had when a switch began, both highest rank first.
data Goal { order: List<Text> = [], files: List<File> = [] }

data Model {
  files: List<File> = [],
  folders: List<Text> = [],    // those that the game made
  for_links: List<Text> = [],  // those that modlayer made, or was about to when it was killed
  superseded: List<File> = [],
  updates: List<Text> = [],              // the contents of each file that an update wrote
  rules: Map<Text, List<Rule>> = Map(),  // by mod
  common_skip: Skip? = none,
  goal: Goal = Goal {},
  is_half_made: Bool = false,
}

fn same(a: Str, b: Str) -> Bool { a.lower_ascii() == b.lower_ascii() }

fn is_above(a: Str, b: Str) -> Bool { b.lower_ascii().starts_with("{a.lower_ascii()}/") }

fn meet(a: Str, b: Str) -> Bool { same(a, b) or is_above(a, b) or is_above(b, a) }

fn has_name(paths: [Text], name: Str) -> Bool { paths.any(path => same(path, name)) }

fn leading_to(path: Str) -> List<Text> {
  var folders = List<Text>()
  for at, byte in path.bytes {
    if byte == '/' { folders.push(path[..at]) }
  }

  folders
}

fn Model.files_of(self, owner: Str) -> List<File> { @files.filter(file => file.owner == owner) }

fn Skip.covers(self, path: Str) -> Bool { @covered.words().any(word => same(word, path)) }

fn Rule.line(self) -> Text {
  match self {
    :skip(skip) => "/skip {skip.pattern}"
    :place(from, to) => "  /place {from.path} -> {to.path}"
  }
}

// Where this rule would take a file, if it's a place that covers it.
fn Rule.moved(self, path: Str) -> Text? {
  :place(from, to) = self else return none
  if same(from.path, path) { return to.path }
  if from is not :top and not is_above(from.path, path) { return none }

  rest = if from is :top { path } else { path[from.path.size + 1..] }
  if to is :top { "{rest}" } else { "{to.path}/{rest}" }
}

// The player leaves a place off the list while it covers no file, or would put one at the top.
// placing.tests has those refusals.
fn Model.rules_of(self, mod: Str) -> List<Rule> {
  (@rules.get(mod) else return []).filter(rule => {
    moved = @files_of(mod).filter_map(file => rule.moved(file.path))
    rule is :skip(_) or not (moved.is_empty() or moved.has("."))
  })
}

// The game's files, or those of a mod's that aren't left out, each where it lands.
fn Model.supplied_by(self, owner: Str) -> List<File> {
  if owner == "game" { return @files_of(owner) }

  var waiting = @files_of(owner), places = List<Rule>(), placed = List<File>()
  if @common_skip is some(skip) { waiting.retain(file => not skip.covers(file.path)) }
  for rule in @rules_of(owner) {
    if rule is :skip(skip) {
      waiting.retain(file => not skip.covers(file.path))
    } else {
      places.push(rule)
    }
  }

  if places.is_empty() { return waiting }

  for place in places {
    for file in waiting {
      path = place.moved(file.path) else continue
      if not placed.any(other => same(other.path, path)) {
        placed.push(File { ..file, path, from: file.path })
      }
    }

    waiting.retain(file => place.moved(file.path) is none)
  }

  placed
}

// Writes a file, unless its owner already has something in the way.
fn Model.install(edit self, owner: Str, path: Str) {
  if not @files_of(owner).any(other => meet(other.path, path)) {
    @write(File { owner, path, contents: "{owner}'s {path}" })
  }
}

fn Model.write(edit self, file: File) {
  remove_from(folder_of(file.owner), file.path)  // A mod may have an empty folder there.
  write_file("{folder_of(file.owner)}/{file.path}", file.contents)
  @files.push(file)
  if file.owner == "game" { return @add_folders(leading_to(file.path)) }

  time = system.FileTime.from_nanos(file.modified)
  main_host().run_function(() => {
    file_details.set_times(system.any_path("{folder_of(file.owner)}/{file.path}"), time, time)
  })
}

// The game can't take over a folder that was made for links, except by keeping something in it.
fn Model.add_folders(edit self, folders: [Text]) {
  for folder in folders {
    if not has_name(@for_links, folder) { @folders.push_unique(folder) }
  }
}

fn Model.game_folders(self) -> List<Text> {
  paths = @folders + @files_of("game").map(file => file.path)
  Set.of(@folders + paths.flat_map(path => leading_to(path))).keys()
}

fn folder_of(owner: Str) -> Text {
  if owner == "game" { "game" } else { "mods/{owner}" }
}

fn remove_from(folder: Str, path: Str) { remove("{folder}/{path}") }

// Adds a file to a mod, or removes it if it's already there.
fn Model.change_mod(edit self, owner: Str, path: Str) {
  at = @files.find_where(file => file.owner == owner and file.path == path)
    else return @install(owner, path)

  remove_from(folder_of(owner), path)
  @files.remove(at)
}

fn Model.edit_mod(edit self, pick: u8, change: Edit) {
  found = @files.filter(file => file.owner != "game")
  if found.is_empty() { return }

  file = found[Int(pick) % found.size]
  @files.retain(other => other != file)
  @write(File {
    ..file,
    contents: file.contents + change.added,
    modified: file.modified + change.later_by,
  })
}

// What a file that was found earlier is now.
fn Model.current(self, file: File) -> File? {
  @files.first_where(now => now.owner == file.owner and now.path == file.real_path())
}

// The lines about the goal's winners that have changed, and those about the missing ones.
fn Model.notices(self) -> (Text, Text) {
  var changed = "", missing = List<File>()
  for file in @goal.winners().sorted_by(file => file.name()) {
    match @current(file) {
      none => missing.push(file)
      some(now) => if now.contents.size != file.contents.size or now.modified != file.modified {
        changed.add("{file.name()} has changed since it was deployed.\n")
      }
    }
  }

  (if changed.is_empty() { changed } else { changed + change_advice }, missing_lines(missing))
}

fn missing_lines(files: [File]) -> Text {
  names = files.map(file => file.name()).sorted()
  names.map(name => "{name} is missing. Deploy again.\n").join("")
}

// Expects these lines about the mods' files before all else, and no more of their kind.
fn after_notices(output: Str, notices: Str) -> Text {
  expect output.starts_with(notices)
  rest = output[notices.size..]
  expect not ["since it was deployed", change_advice, "is missing"].any(part => rest.contains(part))
  rest
}

// Returns the rest of the status.
fn Model.check_status(self) -> Text {
  (changed, missing) = @notices()
  outcome = run_command("status game")
  goal = if @is_half_made { @goal } else { @without_lost(@goal) }
  if @expected(goal) is none {
    expect outcome.exit_code == 1 and outcome.stderr.contains("needs a folder there")
  } else {
    expect (outcome.exit_code, outcome.stderr) == (0, "")
    expect linked_after(outcome.stdout) == goal.winners().map(file => file.name()).sorted()
  }

  after_notices(outcome.stdout, changed + missing)
}

// The mods' files that would have links, once the steps in this status had been taken.
fn linked_after(status: Str) -> List<Text> {
  steps = status.lines()
  var targets = steps.filter(step => step.starts_with("  link ")).map(step => "{step}")
  for target, link in links() {
    if not steps.has("  unlink {link.name}") { targets.push(target.utf8_lossy()) }
  }

  targets
    .map(target => "{target.cut_text("/mods/").1 else panic("a link leads to no mod")}")
    .sorted()
}

fn Goal.winners(self) -> List<File> {
  @files.filter(file => @files.first_where(higher => same(higher.path, file.path)) == file)
}

fn Model.goal_of(self, order: [Text]) -> Goal {
  Goal { order: copy order, files: order.flat_map(owner => @supplied_by(owner)) }
}

// Returns the file that the game should read at each path, or none if a mod would make one both a
// file and a folder.
fn Model.expected(self, goal: Goal) -> List<File>? {
  var seen = List<File>()
  for file in goal.files + @files_of("game") {
    if not seen.any(higher => same(higher.path, file.path)) { seen.push(file) }
  }

  if goal.files.any(file => has_name(@game_folders(), file.path)) { return none }
  has_clash =
    goal.files.any(a => seen.any(b => is_above(a.path, b.path) or is_above(b.path, a.path)))
  if has_clash { none } else { seen }
}

// Recovery links a file even if its mod has lost it since.
fn Model.line_for(self, file: File) -> Text {
  if file.owner == "game" { return "{file.path} = {file.contents}" }
  "{file.path} -> {@current(file)?.contents else "(nothing)"}"
}

fn in_any_case(lines: [Text]) -> List<Text> {
  lines.filter(line => not line.ends_with("/")).map(line => line.lower_ascii()).sorted()
}

fn game_entries() -> List<io.Entry> {
  main_host()
    .run_function(() => io.Folder.open_to_read("game").walk("", folder => folder != ".modlayer"))
}

fn game_files() -> List<io.Entry> {
  game_entries().filter(entry => entry.stat.kind is not :folder)
}

// Each link by its target. Its Stat tells it from one that was made again.
fn links() -> Map<List<u8>, io.Entry> {
  entries = game_files().filter(entry => entry.stat.kind is :link)
  main_host().run_function(() => {
    game = io.Folder.open_to_read("game")
    Map.of(entries, entry => (file_details.link_target_in(game, entry.name), entry))
  })
}

// Writes a list in which the other mods are disabled, and returns the enabled ones.
fn Model.write_list(self, mods: [ModName]) -> List<Text> {
  var order = List<Text>()
  for mod in mods { order.push_unique(mod.name) }
  disabled = ModName.all.filter(mod => not mods.has(mod)).map(mod => "-{mod.name}")
  var lines = List<Text>()
  if @common_skip is some(skip) { lines.push(Rule.skip(skip).line()) }
  for line in disabled + order {
    lines += [line] + @rules_of(line.trim_prefix("-")).map(rule => rule.line())
  }

  write_file("list", lines.join("\n"))
  order
}

// Runs a command that should take the game to `goal`, unless that has a clash.
fn Model.switch(edit self, arguments: Str, goal: Goal, passed_over: List<File> = []) {
  (before, links_before) = (visible_game(), links())
  if @expected(goal) is none {
    expect run_command(arguments).stderr.contains("needs a folder there")
    expect visible_game() == before
    return
  }

  output = output_of(arguments)
  if arguments == "recover game" {
    _ = after_notices(output, "")
  } else {
    expect not visible_game().any(line => line.ends_with("-> (nothing)"))
    _ = after_notices(output, @notices().0 + missing_lines(passed_over))
  }

  @begin(goal)
  @finish()
  for target, link in links() {
    earlier = links_before.get(target) else continue
    expect (link.stat == earlier.stat)
      == (@still_lands_at(earlier.name, link.name) and @is_spelled_as_game(earlier.name))
  }
}

// Whether the rules still give a link's file its earlier name. Only the game overrules their case.
fn Model.still_lands_at(self, earlier: Str, link: Str) -> Bool {
  decider = (@files_of("game") + @goal.files).first_where(file => same(file.path, link))
    else panic("a link is at a path that no mod supplies")
  same(earlier, link) and decider.path.split('/').last() == earlier.split('/').last()
}

// Otherwise a link has to move just when the game has taken its name or its folder's, in another
// case.
fn Model.is_spelled_as_game(self, link: Str) -> Bool {
  names = @game_folders() + @files_of("game").map(file => file.path)
  nearest = (leading_to(link) + [link]).last_where(name => has_name(names, name)) else return true
  names.has(nearest)
}

fn Goal.folders(self) -> List<Text> { @files.flat_map(file => leading_to(file.path)) }

fn Model.begin(edit self, goal: Goal) {
  @goal = goal
  @for_links += goal.folders().filter(folder => not has_name(@game_folders(), folder))
}

// After a restore, every folder that's left is the game's.
fn Model.forget_folders(edit self) {
  wanted = @game_folders() + @goal.folders()
  if @goal.order.is_empty() { @folders = wanted }
  @for_links = @for_links.filter(folder => not @goal.order.is_empty() and has_name(wanted, folder))
}

// Checks a game whose switch has just finished.
fn Model.finish(edit self) {
  @is_half_made = false
  @forget_folders()
  expected = @expected(@goal) else panic("a goal that has a clash was deployed")
  expect in_any_case(visible_game()) == in_any_case(expected.map(file => @line_for(file)))

  // The game's folders are all there as it spelled them, and links add only one of each name.
  folders = visible_game().filter_map(line => line.strip_suffix("/").map(name => "{name}"))
  for folder in @game_folders() { expect folders.has(folder) }
  added = @goal.folders().filter(folder => not has_name(@game_folders(), folder))
  expect in_any_case(folders) == in_any_case(@game_folders() + Set.of(in_any_case(added)).keys())

  expect superseded_files() == @superseded.map(file => @line_for(file)).sorted()

  // Only a recovery that linked a lost file leaves anything for a deploy to do.
  status = @check_status()
  (deployed, steps) = status.cut_text("The game has changed since. Deploying again would:\n")
  expect (steps is none) == (@without_lost(@goal) == @goal)
  expect deployed
    == if @goal.order.is_empty() {
      "No mods are deployed.\n"
    } else {
      "Deployed: {@goal.order.join(" > ")}\n"
    }
}

fn superseded_files() -> List<Text> {
  var files = List<Text>()
  for line in tree("game").filter(line => not line.ends_with("/")) {
    numbered = line.strip_prefix(".modlayer/superseded/") else continue
    files.push(numbered.cut('/').1 else panic("a superseded file is outside the numbered folders"))
  }

  files.sorted()
}

fn saved_record() -> io.Stat? {
  main_host().run_function(() => io.stat("game/.modlayer/record.json"))
}

// A killed switch has either saved its goal, or changed nothing.
fn Model.kill_switch(edit self, arguments: Str, goal: Goal, operation: u8) {
  (before, record_before) = (visible_game(), saved_record())
  _ = interrupt(arguments, Int(operation) + 1, kill)
  record = saved_record()
  if record == record_before {
    expect visible_game() == before
    if record is not none { return }
  } else {
    @begin(goal)
  }

  @is_half_made = output_of("status game").contains("is half made")
  if not @is_half_made { @finish() } else if record is none { @forget_folders() }
}

// Each path falls to the highest mod that still has its file. The files above that are forgotten.
fn Model.without_lost(self, goal: Goal) -> Goal {
  var files = List<File>()
  for file in goal.files {
    is_overridden = files.any(higher => same(higher.path, file.path))
    if is_overridden or @current(file) is not none { files.push(file) }
  }

  Goal { ..goal, files }
}

fn Goal.without(self, mod: Str) -> Goal {
  Goal {
    order: @order.filter(other => other != mod),
    files: @files.filter(file => file.owner != mod),
  }
}

fn Model.drop_mod(edit self, mod: Str, killed_at: u8?) {
  typed = mod.upper_ascii()
  arguments = "drop game {typed}"
  others = @goal.without(mod)
  goal = @without_lost(others)
  if @is_half_made or not @goal.order.has(mod) {
    before = tree("game")
    outcome = run_command(arguments)
    expect (outcome.exit_code, outcome.stdout) == (1, "") and tree("game") == before
    expect outcome.stderr.contains(if @is_half_made { "run recover" } else { typed })
  } else if killed_at is some(operation) {
    @kill_switch(arguments, goal, operation)
  } else {
    @switch(arguments, goal, passed_over: others.files.filter(file => not goal.files.has(file)))
  }
}

fn Model.recover(edit self) {
  if @is_half_made { return @switch("recover game", @goal) }

  before = tree("game")
  expect output_of("recover game") == "There's no switch to finish.\n"
  expect tree("game") == before
}

// Compares the rows of the report. An example in report.tests checks their order and spacing.
fn Model.check_report(self, order: [Text]) {
  before = tree("game")
  lines = output_of("report game mods list").lines().map(line => line.words().list().join(" "))
  expect lines.filter(line => not line.is_empty()).sorted() == @report_rows(order).sorted()
  expect tree("game") == before
}

fn Model.report_rows(self, order: [Text]) -> List<Text> {
  if order.is_empty() { return ["No mods are enabled."] }

  var rows: List<Text> = ["Rank Mod Files Wins"], overrides = Map<Text, Int>()
  for rank, mod in order {
    var wins = 0
    for file in @supplied_by(mod) {
      suppliers = (order + ["game"]).filter(
        owner => @supplied_by(owner).any(other => same(other.path, file.path))
      )
      if suppliers[0] != mod { continue }

      wins += 1
      shown = suppliers.map(owner => owner.replace("game", "(game)"))
      for loser in shown[1..] { overrides.increment("{mod} {loser}") }
      if shown.size > 1 { rows.push("{file.path} {shown.join(" > ")}") }
    }

    rows.push("{rank + 1} {mod} {@supplied_by(mod).size} {wins}")
  }

  if overrides.is_empty() { return rows + ["Nothing is overridden."] }
  rows
    + ["Winner Overrides Files", "Path Winner > overridden"]
    + overrides.map((pair, count) => "{pair} {count}")
}

fn delete_link(pick: u8) {
  found = game_files().filter(entry => entry.stat.kind is :link)
  if not found.is_empty() { remove_from("game", found[Int(pick) % found.size].name) }
}

// Moves a folder that has mods in it, links it back, tries a restore, and puts the folder back.
fn move_folder(pick: u8) {
  found = tree("game")
    .filter_map(line => line.strip_suffix("/").map(name => "{name}"))
    .filter(folder => folder == ".modlayer" or holds_mods(folder))
  if found.is_empty() { return }

  folder = found[Int(pick) % found.size]
  before = tree("game")
  move_and_link("game/{folder}", "elsewhere", "game/{folder}", "/here/elsewhere")
  expect_refusal("restore game", moved_message(folder))
  move_back("game/{folder}", "elsewhere", "game/{folder}")
  expect tree("game") == before
}

// Replaces one of the game's files or links with a new file.
fn Model.replace(edit self, pick: u8, changes_case: Bool) {
  files = game_files()
  if files.is_empty() { return }

  replaced = files[Int(pick) % files.size].name
  last = replaced.size - 1
  path: Text = if changes_case {
    "{replaced[..last]}{replaced[last..].upper_ascii()}"
  } else {
    replaced
  }

  @update(path, replaced)
}

// Puts a new file at `path`, as an updater would. It removes `replaced` and all else that's in the
// way, and supersedes a stored original, which it can't see.
fn Model.update(edit self, path: Str, replaced: Str) {
  // If a file became a folder and then a file again between two switches, modlayer couldn't tell.
  in_the_way = @files_of("game").filter(file => meet(file.path, path))
  if in_the_way.any(file => @updates.has(file.contents) and not same(file.path, path)) { return }

  // A new folder in another case can stand beside a stored original's link, and leaves it alone.
  visible = visible_game()
  stored = in_the_way.filter(file => not visible.has(@line_for(file)))
  spared = stored.filter(file => is_above(file.path, path) and not leading_to(path).has(file.path))
  @superseded += stored.filter(file => not spared.has(file))
  @files.retain(file => spared.has(file) or not in_the_way.has(file))
  @folders.retain(folder => not same(folder, path) and not is_above(path, folder))

  for entry in reverse game_entries() {
    is_removed = match entry.stat.kind {
      :folder => same(entry.name, path)
      :link => entry.name == replaced or leading_to(path).has(entry.name)
      else => meet(entry.name, path)
    }

    if is_removed { remove_from("game", entry.name) }
  }

  // Every update has the same size, so that its size can't tell it from the last.
  contents = "update {@updates.size.zero_pad(6)}"
  @updates.push(contents)
  @write(File { owner: "game", path, contents })
}

// Makes an empty folder, unless a file or a link is in the way, or one was made there for links.
fn Model.add_empty_folder(edit self, path: Str) {
  taken = game_files().map(entry => entry.name) + @files_of("game").map(file => file.path)
  if taken.any(file => same(file, path) or is_above(file, path)) { return }
  if has_name(@for_links, path) { return }

  main_host().run_function(() => io.Folder.open_to_edit("game").make_folders(path))
  @add_folders(leading_to(path) + [path])
}

// The game's own files and folders, spelled exactly.
fn Model.original_game(self) -> List<Text> {
  files = @files_of("game").map(file => @line_for(file))
  (files + @game_folders().map(folder => "{folder}/")).sorted()
}

fn check_history(game: [Place], mods: [(ModName, Place)], history: [Event]) {
  scenarios.run(main.main, autostart: false, () => {
    main_host().run_function(() => {
      io.make_folders("game")
      for mod in ModName.all { io.make_folders("mods/{mod.name}") }
    })

    var model = Model {}
    for place in game { model.install("game", place.path) }
    for (mod, place) in mods { model.install(mod.name, place.path) }

    for event in history {
      mods_before = tree("mods")
      match event {
        :deploy(enabled) =>
          model.switch("deploy game mods list", model.goal_of(model.write_list(enabled)))
        :killed_deploy(enabled, operation) => model.kill_switch(
          "deploy game mods list",
          model.goal_of(model.write_list(enabled)),
          operation,
        )
        :drop(mod) => model.drop_mod(mod.name, none)
        :killed_drop(mod, operation) => model.drop_mod(mod.name, operation)
        :restore => model.switch("restore game", Goal {})
        :killed_restore(operation) => model.kill_switch("restore game", Goal {}, operation)
        :recover => model.recover()
        :status => { _ = model.check_status() }
        :report(enabled) => model.check_report(model.write_list(enabled))
        :game_update(pick, changes_case) => model.replace(pick, changes_case)
        :new_game_file(place) => model.update(place.path, place.path)
        :new_game_folder(place) => model.add_empty_folder(place.path)
        :deleted_link(pick) => delete_link(pick)
        :moved_folder(pick) => move_folder(pick)
        :mod_change(mod, place) => model.change_mod(mod.name, place.path)
        :mod_edit(pick, change) => model.edit_mod(pick, change)
        :new_rules(mod, rules) => { model.rules[mod.name] = rules }
        :new_common_skip(skip) => { model.common_skip = skip }
      }

      expect event is :mod_change(_, _) | :mod_edit(_, _) or tree("mods") == mods_before
    }

    model.switch("restore game", Goal {})
    expect visible_game().sorted() == model.original_game()
  })
}

test "any history of switches, kills and updates matches the model" (
  game: List<Place>,
  mods: List<(ModName, Place)>,
  history: List<Event>,
) with scenarios {
  check_history(game, mods, history)
}

// Most generated histories are short, and their kills come early. In these, a switch is usually
// followed by changes that meet its links.
test "a long history matches the model" (seed: u64) with scenarios {
  var rng = random.new(seed)
  game = List.filled_by(rng.below(4), _ => any_place(edit rng))
  mods = List.filled_by(8, _ => (any_mod(edit rng), any_place(edit rng)))
  check_history(game, mods, List.filled_by(38, _ => any_event(edit rng)))
}

test "a long history in which the rules keep changing matches the model" (seed: u64)
    with scenarios {
  var rng = random.new(seed)
  game = List.filled_by(rng.below(4), _ => any_place(edit rng))
  mods = List.filled_by(16, _ => (any_mod(edit rng), any_place(edit rng)))
  history = List.filled_by(45, at => if at % 3 == 0 {
    any_rule_change(edit rng)
  } else {
    any_event(edit rng)
  })

  check_history(game, mods, history)
}

test "a long history in which mods keep being dropped matches the model" (seed: u64)
    with scenarios {
  var rng = random.new(seed)
  game = List.filled_by(rng.below(4), _ => any_file_place(edit rng))
  mods = List.filled_by(12, _ => (any_mod(edit rng), any_file_place(edit rng)))
  var history = List<Event>(), order: List<ModName> = [:red, :green, :blue]
  for _ in 0..3 {
    history += [any_rule_change(edit rng), :deploy(order)]
    rng.shuffle(edit order)
    for mod in order {
      history += [any_event(edit rng), :mod_change(any_mod(edit rng), any_file_place(edit rng))]
      if rng.below(3) == 0 { history += [:killed_drop(mod, u8(rng.below(200))), :recover] }
      history.push(:drop(mod))
    }
  }

  check_history(game, mods, history)
}

// No other place needs a folder here, so mods that are made of these can be deployed together.
fn any_file_place(edit rng: random.Rng) -> Place {
  places = Place.all.filter(place => place is not :over_deep | :over_apart)
  places[rng.below(places.size)]
}

fn any_rule_change(edit rng: random.Rng) -> Event {
  match rng.below(10) {
    0 => :new_common_skip(none)
    1 => :new_common_skip(any_skip(edit rng))
    else => :new_rules(any_mod(edit rng), List.filled_by(rng.below(6), _ => any_rule(edit rng)))
  }
}

fn any_rule(edit rng: random.Rng) -> Rule {
  if rng.below(5) == 0 {
    :skip(any_skip(edit rng))
  } else {
    :place(any_end(edit rng), any_end(edit rng))
  }
}

fn any_skip(edit rng: random.Rng) -> Skip { Skip.all[rng.below(Skip.all.size)] }

fn any_end(edit rng: random.Rng) -> End { End.all[rng.below(End.all.size)] }

fn any_place(edit rng: random.Rng) -> Place { Place.all[rng.below(Place.all.size)] }

fn any_mod(edit rng: random.Rng) -> ModName { ModName.all[rng.below(ModName.all.size)] }

fn any_event(edit rng: random.Rng) -> Event {
  mods = List.filled_by(1 + rng.below(3), _ => any_mod(edit rng))
  (number, place) = (u8(rng.below(200)), any_place(edit rng))
  match rng.below(24) {
    0..=3 => :deploy(mods)
    4 | 5 => :killed_deploy(mods, number)
    6 => :restore
    7 => :killed_restore(number)
    8 | 9 => :recover
    10 | 11 => :game_update(number, rng.below(2) == 0)
    12 => :deleted_link(number)
    13 | 14 => :new_game_file(place)
    15 => :new_game_folder(place)
    16 | 17 => :report(mods)
    18 => :moved_folder(number)
    19 | 20 => :mod_edit(number, Edit.all[rng.below(Edit.all.size)])
    21 | 22 => :status
    else => :mod_change(mods[0], place)
  }
}
