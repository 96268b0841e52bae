import cli
import io
import ./library
import ./mod_list
import ./originals { Originals }
import ./ranking { Mod }
import ./report
import ./survey { Survey }

// Links mods into a game's folder, and puts the original game back.
type Command =
  | report(Selection)  // show who overrides whom

data Selection {
  game: cli.File,  // the game's folder
  mods: cli.File,  // a folder that has a folder for each mod
  list: cli.File,  // a file with a mod on each line, highest rank first; -NAME is disabled
}

Command is cli.Cli
Selection is cli.Cli { game as "GAME", mods as "MODS", list as "LIST" }

fn Selection.read_mods(self) -> List<Mod> {
  enabled = mod_list.enabled_mods(io.read_text(@list.path()))
  library.read_mods(io.Folder.open_to_read(@mods.path()), enabled)
}

// Returns what to print.
fn run(command: Command) -> Text {
  match command {
    :report(selection) => {
      survey = Survey.of(io.Folder.open_to_read(selection.game.path()))
      report.overrides(selection.read_mods(), Originals.of(survey, Set()))
    }
  }
}

fn main() -> u8 {
  command = cli.read<Command>("modlayer") catch e { return cli.report(e) }
  output = run(command) catch e { return io.report(1, "modlayer: {e}") }
  io.with_stdout(add => add(output)) catch e { return io.report(1, "modlayer: {e}") }
  0
}
