// Reads the mods folder, which has a folder for each mod.
import io
import system
import ./mod_list { Listed }
import ./names { key_of, up_to_store }
import ./ranking { Mod, Source, Stamp }
import ./rules { Rules }

pub table Flaw | message: Str {
  missing      | "there's no such mod"
  ambiguous    | "several mods have this name, in different cases"
  not_file     | "a mod may hold only regular files and folders"
  reserved     | "this name is modlayer's own"
}

pub data BadMod { path: Text, flaw: Flaw }

pub BadMod is Shown {
  fn text(self) -> LogLine { "{@path}: {system.unquoted_line(@flaw.message)}" }
}

// Lists the files that the rules keep of each mod. The mods keep their order.
pub fn read_mods(library: io.Folder, listed: [Listed]) -> List<Mod> {
  installed = library.list_names()
  listed.map(mod => read_mod(library, folder_for(mod.name, installed), mod.rules))
}

fn folder_for(name: Str, installed: [Text]) -> Text {
  if installed.has(name) { return name }

  match installed.filter(folder => key_of(folder) == key_of(name)) {
    [] => fail BadMod { path: name, flaw: :missing }
    [folder] => folder
    else => fail BadMod { path: name, flaw: :ambiguous }
  }
}

fn read_mod(library: io.Folder, name: Str, rules: Rules) -> Mod {
  var sources = List<Source>()
  for entry in library.walk(name, folder => rules.may_keep_below(folder)) {
    if entry.stat.kind is :folder {
      refuse_empty_store(library, name, entry.name, rules)
    } else if not rules.is_skipped(entry.name) {
      sources.push(Source { mod: name, path: entry.name, stamp: checked_stamp(name, entry) })
    }
  }

  Mod(name, sources)
}

fn checked_stamp(mod: Str, entry: io.Entry) -> Stamp {
  if up_to_store(entry.name) is some(store) {
    fail BadMod { path: "{mod}/{store}", flaw: :reserved }
  }

  // A link in a downloaded mod could lead the game to any of the player's files.
  if entry.stat.kind is not :file { fail BadMod { path: "{mod}/{entry.name}", flaw: :not_file } }
  Stamp(entry.stat.size, entry.stat.modified)
}

// A folder that has anything in it is judged by that, since the rules may leave it all out.
fn refuse_empty_store(library: io.Folder, mod: Str, folder: Str, rules: Rules) {
  store = up_to_store(folder) else return
  if rules.may_keep_below(folder) and library.list_names("{mod}/{folder}").is_empty() {
    fail BadMod { path: "{mod}/{store}", flaw: :reserved }
  }
}
