// Helpers for tests that run the real main on a simulated machine.
import file_details
import io
import sim
import system
import server/scenarios { CommandResult, main_host, run_command, write_file }

// Runs a command that has to succeed.
pub fn output_of(arguments: Str) -> Text {
  outcome = run_command(arguments)
  expect (outcome.exit_code, outcome.stderr) == (0, "")
  outcome.stdout
}

// Runs a command that has to fail, and returns its message.
pub fn error_of(arguments: Str) -> Text {
  outcome = run_command(arguments)
  message = outcome.stderr.trim_prefix("modlayer: ").trim_suffix("\n")
  expect outcome == CommandResult { exit_code: 1, stderr: "modlayer: {message}\n" }
  message
}

// Runs a command that has to fail with this message, and change nothing.
pub fn expect_refusal(arguments: Str, message: Str) {
  before = tree(".")
  expect error_of(arguments) == message
  expect tree(".") == before
}

// What a command says of a link that's in a folder's place.
pub fn moved_message(link: Str) -> Text {
  "\"{link}\" is a link in place of a folder that has mods in it; put the folder back in its place"
}

// The line that follows those of the changed files.
pub const change_advice = "If a game update did that, verify the game's files with no mods deployed, and reinstall the mod.\n"

// Each file holds its own path, below "game" or "mods".
pub fn write_files(paths: [Str]) {
  for path in paths { write_file(path, path["game/".size..]) }
}

// Describes all that's below a folder, with the contents that a game would read at each path.
pub fn tree(folder: Path) -> List<Text> {
  main_host().run_function(() => io.walk(folder, _ => true).map(entry => match entry.stat.kind {
    :folder => "{entry.name}/"
    :link => {
      target = system.decode_file_name(file_details.link_target(entry.path))
      contents = io.read_text(system.any_path(target)) catch io.Error {
        reason: :missing | :not_folder | :is_folder,
        ..,
      } {
        "(nothing)"
      }

      "{entry.name} -> {contents}"
    }
    else => "{entry.name} = {io.read_text(entry.path)}"
  }))
}

// The game's folder, without the store.
pub fn visible_game() -> List<Text> {
  tree("game").filter(line => not line.starts_with(".modlayer"))
}

// Replaces whatever is at a path with a real file, as a game's updater does.
pub fn update(path: Str, contents: Str) {
  main_host().run_function(() => {
    game = io.Folder.open_to_edit("game")
    if path.cut_last('/') is (folder, some(_)) { game.make_folders(folder) }
    game.remove(path)
    game.save(path, contents)
  })
}

// What an update or a player may add to a folder.
pub type Arrival = file | link | empty_folder | full_folder

// Puts this at a path below `top`, in place of any file or link that's there.
pub fn Arrival.land_at(self, top: Path, path: Str) {
  main_host().run_function(() => {
    folder = io.Folder.open_to_edit(top)
    folder.remove(path)
    match self {
      :file => folder.save(path, "new")
      :link => file_details.make_symlink_below(folder, path, "elsewhere")
      :empty_folder => folder.make_folders(path, mode: 0o750)
      :full_folder => {
        for name in ["empty", "fixed"] { folder.make_folders("{path}/{name}", mode: 0o750) }
        for name in ["main", "fixed/rules"] { folder.save("{path}/{name}", "new") }
        file_details.set_metadata(folder, "{path}/fixed", mode: 0o555)
      }
    }

    folder.sync_tree()
  })
}

// The inode and mode of what's at a path in the game, and of all that's below it.
pub fn details_of(path: Str) -> List<Text> {
  main_host().run_function(() => {
    game = io.Folder.open_to_read("game")
    game.walk("", _ => true).filter_map(entry => {
      below = try entry.name.strip_prefix(path)
      found = try file_details.metadata_in(game, entry.name)
      "{below} {found.inode} {found.mode}"
    })
  })
}

pub fn chmod(path: Str, mode: Int) {
  main_host().run_function(() => file_details.chmod(system.any_path(path), mode))
}

pub fn rename(from: Str, to: Str) {
  main_host().run_function(() => io.rename_new(system.any_path(from), system.any_path(to)))
}

// Removes a file, a link or a whole folder.
pub fn remove(path: Str) {
  main_host().run_function(() => io.Folder.open_to_edit(".").remove_tree(path))
}

pub fn symlink(target: Str, link: Str) {
  main_host().run_function(() => {
    file_details.make_symlink(system.any_path(target), system.any_path(link))
  })
}

// Moves a folder, and leaves a symbolic link to `target` at `link`.
pub fn move_and_link(folder: Str, to: Str, link: Str, target: Str) {
  rename(folder, to)
  symlink(target, link)
}

// Deletes that link, and puts the folder back.
pub fn move_back(folder: Str, from: Str, link: Str) {
  remove(link)
  rename(from, folder)
}

// Whether this folder has a deployed link or a stored original below it, or one was stored from it.
pub fn holds_mods(folder: Str) -> Bool {
  tree("game").any(line => {
    match line.strip_prefix(".modlayer/originals/") {
      some(stored) => not line.ends_with("/")
        and (line.starts_with("{folder}/") or stored.starts_with("{folder}/"))
      none => line.starts_with("{folder}/")
        and line.contains(" -> ")
        and not line.starts_with(".modlayer/")
    }
  })
}

// Runs a command, and calls `meanwhile` just before its nth file operation. Returns that call's
// result, or none if the command had fewer operations.
pub fn interrupt<T>(arguments: Str, operation: Int, meanwhile: concurrent fn() -> T) -> T? {
  sim.pause_at_file_operation(operation, 1m, () => run_command(arguments), _ => meanwhile()).1
}

// More file operations than any command in these tests has.
const max_operations = 300

// Runs the test once for each of a command's file operations, interrupted there, and also without
// an interruption.
pub fn interrupt_anywhere<T>(arguments: Str, meanwhile: concurrent fn() -> T) -> T? {
  operation = each(1..=max_operations)
  interruption = interrupt(arguments, operation, meanwhile)
  if operation == max_operations { expect interruption is none }
  interruption
}
