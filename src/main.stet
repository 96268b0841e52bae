import cli
import error
import file_details
import io
import unix
import ./changes { Changes }
import ./dropping
import ./layout { Clash }
import ./library
import ./messages
import ./mod_list
import ./moved { checked_record, checked_survey }
import ./originals { Originals }
import ./privacy
import ./ranking { Mod }
import ./record { Goal, Record }
import ./report
import ./steps
import ./switch { Outcome, switch_to }

// The record is the only file that's ever written or replaced. steps.stet says what may be deleted.
claim never uses files except [
  files.read,
  io.Folder.open_to_edit,
  io.Folder.lock,
  io.Folder.rename,
  io.Folder.rename_new,
  io.Folder.remove,
  io.Folder.make_folders,
  io.Folder.remove_folder_if_empty,
  io.Folder.sync_all,
  io.Folder.sync_tree,
  unix.FileControl.any_link_in,
  file_details.copy_permissions,
  file_details.set_metadata,
  Record.save,
]

claim never uses io.Folder.remove except [steps.apply, steps.clear_outgoing, record.forget]
claim never uses file_details.copy_permissions except [privacy.copy_access]
claim never uses file_details.set_metadata except [privacy.copy_access, privacy.close_store]

// On a disk like NFS, this call ends by deleting whatever is then at `from`.
claim before io.Folder.rename_new(_, from, _, _, _) { steps.is_ours(from) }

// On any disk, this one replaces whatever is at `to`.
claim before io.Folder.rename(_, _, to, _, _) {
  steps.is_ours(to) and last io.Folder.exists(path: to) returned false
}

// Links mods into a game's folder, and puts the original game back.
type Command =
  | deploy(Selection)   // switch to the list's enabled mods
  | drop(Suspect)       // remove one mod, and keep the others
  | restore(Game)       // remove every mod
  | recover(Game)       // finish a switch that was interrupted
  | status(Game)        // show what is deployed, and what has changed since
  | preview(Selection)  // show what deploy would do
  | report(Selection)   // show who overrides whom

data Game {
  game: cli.File,  // the game's folder
}

data Selection {
  game: cli.File,  // the game's folder
  mods: cli.File,  // a folder that has a folder for each mod
  list: cli.File,  // a file with a mod on each line, highest rank first; -NAME is disabled
}

data Suspect {
  game: cli.File,    // the game's folder
  mod: cli.AnyText,  // a name that status shows, in any case
}

Command is cli.Cli
Game is cli.Cli { game as "GAME" }
Selection is cli.Cli { game as "GAME", mods as "MODS", list as "LIST" }
Suspect is cli.Cli { game as "GAME", mod as "MOD" }

fn Selection.read_mods(self) -> List<Mod> {
  // Otherwise a mod's own files could be displaced as originals.
  if io.is_within(@mods.path(), @game.path()) or io.is_within(@game.path(), @mods.path()) {
    fail error.other("neither the game's folder nor the mods folder may be inside the other")
  }

  enabled = mod_list.enabled_mods(io.read_text(@list.path()))
  library.read_mods(io.Folder.open_to_read(@mods.path()), enabled)
}

fn Selection.goal(self) -> Goal {
  claim if succeeds {
    last Selection.read_mods returned mods and identical(result.winners, ranking.winners(mods))
  }

  mods = @read_mods()
  Goal.of(io.real_path(@mods.path()), mods)
}

// Switches a game while no other command is using it. Only a recovery can have no outcome.
fn change<E>(folder: Path, act: fn(io.Folder) -> Outcome? fails E) -> Text {
  game = io.Folder.open_to_edit(folder)
  _lock = game.lock()
  messages.outcome_text(act(game) else return "There's no switch to finish.\n")
}

// Looks at a game between switches, through a handle that can't change it.
fn inspect<E>(folder: Path, describe: fn(io.Folder, Record) -> Text fails E) -> Text {
  game = io.Folder.open_to_read(folder)
  _lock = game.lock(shared: true)
  describe(game, checked_record(game))
}

fn status(game: io.Folder, saved: Record) -> Text {
  changes = Changes.since(saved.goal)
  notices = messages.changes_text(changes)
  reduced = dropping.status_goal(saved, changes)
  repairs = switch.preview(game, saved, reduced else saved.goal) catch Clash(clash) {
    io.write_stdout(notices)  // The update that caused the clash may have spoiled a mod too.
    fail clash
  }

  notices + messages.status_text(saved, repairs)
}

// Returns what to print.
fn run(command: Command) -> Text {
  match command {
    :deploy(selection) => {
      goal = selection.goal()  // The mods are read before the game is locked.
      change(selection.game.path(), game => switch_to(game, goal))
    }
    :drop(suspect) => change(suspect.game.path(), game => switch.drop(game, suspect.mod.text()))
    :restore(options) => change(options.game.path(), game => switch_to(game, Goal {}))
    :recover(options) => change(options.game.path(), game => switch.recover(game))
    :status(options) => inspect(options.game.path(), (game, saved) => status(game, saved))
    :preview(selection) => inspect(selection.game.path(), (game, saved) => {
      messages.plan_text(switch.preview(game, saved, selection.goal()))
    })
    :report(selection) => inspect(selection.game.path(), (game, saved) => {
      report.overrides(
        selection.read_mods(),
        Originals.of(checked_survey(game, saved), saved.made_folders),
      )
    })
  }
}

fn main() -> u8 {
  command = cli.read<Command>("modlayer") catch e { return cli.report(e) }
  output = run(command) catch e { return io.report(1, "modlayer: {e}") }
  io.with_stdout(add => add(output)) catch e { return io.report(1, "modlayer: {e}") }
  0
}
