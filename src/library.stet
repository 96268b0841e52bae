// Reads the mods folder, which has a folder for each mod.
import io
import system
import ./mod_list { BadLine, Listed }
import ./names { avoids_store, key_of, up_to_store }
import ./ranking { Mod, Source, Stamp }
import ./rules { Landing, Place, Rules }

const max_name_bytes = 255  // Linux's NAME_MAX

pub table Flaw | message: Str {
  missing      | "there's no such mod"
  ambiguous    | "several mods have this name, in different cases"
  not_file     | "a mod may hold only regular files and folders"
  reserved     | "this name is modlayer's own"
}

pub data BadMod { path: Text, flaw: Flaw }

pub BadMod is Shown {
  fn text(self) -> LogLine { "{@path}: {system.unquoted_line(@flaw.message)}" }
}

// Lists the files that the rules keep of each mod. The mods keep their order.
pub fn read_mods(library: io.Folder, listed: [Listed]) -> List<Mod> {
  installed = library.list_names()
  listed.map(mod => read_mod(library, folder_for(mod.name, installed), mod.rules))
}

fn folder_for(name: Str, installed: [Text]) -> Text {
  if installed.has(name) { return name }

  match installed.filter(folder => key_of(folder) == key_of(name)) {
    [] => fail BadMod { path: name, flaw: :missing }
    [folder] => folder
    else => fail BadMod { path: name, flaw: :ambiguous }
  }
}

fn read_mod(library: io.Folder, name: Str, rules: Rules) -> Mod {
  // The mod supplies just the files that its rules keep, each where they put it.
  claim if succeeds {
    last Rules.arrange(used, _) returned landings
      and identical(used, rules)
      and (every _, file in result.files {
        any landing in landings { lands_as(file, landing) }
      })
      and every landing in landings {
        any _, file in result.files { lands_as(file, landing) }
      }
  }

  // None of them lands in a store, whatever the rules and the folder hold.
  claim if succeeds {
    every _, file in result.files { file.in_game().is_empty() or avoids_store(file.in_game()) }
  }

  entries = library.walk(name, folder => rules.needs_listing(folder))
  refuse_bad_places(rules.places, entries)

  var files = Map<Text, io.Stat>()
  for entry in entries {
    if entry.stat.kind is :folder {
      refuse_empty_store(library, name, entry.name, rules)
    } else {
      files[entry.name] = entry.stat
    }
  }

  Mod(
    name,
    rules.arrange(files.keys()).map(landing => checked_source(name, landing, files[landing.path])),
  )
}

spec fn lands_as(file: Source, landing: Landing) -> Bool {
  file.path == landing.path and file.in_game() == landing.in_game
}

fn refuse_bad_places(places: [Place], entries: [io.Entry]) {
  if places.is_empty() { return }

  by_key = entries.group_by(entry => key_of(entry.name))
  for place in places {
    // Otherwise the switch would stop halfway, and could never be finished.
    if not place.to.split('/').all(name => is_possible_name(name)) {
      fail BadLine { number: place.line, mistake: :impossible_name }
    }

    if place.from.is_empty() { continue }

    found = by_key.get(place.from) else fail BadLine { number: place.line, mistake: :not_in_mod }
    if place.to.is_empty() and found.any(entry => entry.stat.kind is not :folder) {
      fail BadLine { number: place.line, mistake: :file_at_top }
    }
  }
}

fn is_possible_name(name: Str) -> Bool {
  not name.has(0) and system.raw_name_bytes(name).size <= max_name_bytes
}

fn checked_source(mod: Str, landing: Landing, stat: io.Stat) -> Source {
  path = landing.path
  if up_to_store(path) is some(store) { fail BadMod { path: "{mod}/{store}", flaw: :reserved } }

  // A link in a downloaded mod could lead the game to any of the player's files.
  if stat.kind is not :file { fail BadMod { path: "{mod}/{path}", flaw: :not_file } }

  placed_at: Text? = if landing.in_game == path { none } else { landing.in_game }
  Source { mod, path, stamp: Stamp(stat.size, stat.modified), placed_at }
}

// A folder that has anything in it is judged by that, since the rules may leave it all out.
fn refuse_empty_store(library: io.Folder, mod: Str, folder: Str, rules: Rules) {
  store = up_to_store(folder) else return
  if rules.keeps_folder(folder) and library.list_names("{mod}/{folder}").is_empty() {
    fail BadMod { path: "{mod}/{store}", flaw: :reserved }
  }
}
