// Reads the mods folder, which has a folder for each mod.
import io
import system
import ./names { key_of, last_name_of }
import ./ranking { Mod, Stamp }

pub table Flaw | message: Str {
  missing      | "there's no such mod"
  ambiguous    | "several mods have this name, in different cases"
  not_file     | "a mod may hold only regular files and folders"
  reserved     | "this name is modlayer's own"
}

pub data BadMod { path: Text, flaw: Flaw }

pub BadMod is Shown {
  fn text(self) -> LogLine { "{@path}: {system.unquoted_line(@flaw.message)}" }
}

// Lists the files of the named mods, and keeps their order.
pub fn read_mods(library: io.Folder, listed: [Text]) -> List<Mod> {
  installed = library.list_names()
  listed.map(name => read_mod(library, folder_for(name, installed)))
}

fn folder_for(name: Str, installed: [Text]) -> Text {
  if installed.has(name) { return name }

  match installed.filter(folder => key_of(folder) == key_of(name)) {
    [] => fail BadMod { path: name, flaw: :missing }
    [folder] => folder
    else => fail BadMod { path: name, flaw: :ambiguous }
  }
}

fn read_mod(library: io.Folder, name: Str) -> Mod {
  var stamps = Map<Text, Stamp>()
  for entry in library.walk(name, _ => true) {
    if key_of(last_name_of(entry.name)) == names.store {
      fail BadMod { path: "{name}/{entry.name}", flaw: :reserved }
    }

    match entry.stat.kind {
      :file => stamps[entry.name] = Stamp(entry.stat.size, entry.stat.modified)
      :folder => {}
      // A link in a downloaded mod could lead the game to any of the player's files.
      else => fail BadMod { path: "{name}/{entry.name}", flaw: :not_file }
    }
  }

  Mod(name, stamps.keys(), stamps)
}
