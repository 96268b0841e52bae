// Finds the mods' files that are no longer as the latest deploy found them. Two words for a
// file that isn't there differ on purpose:
// - It's *missing* if it can't be found as a regular file, for any reason. That only gets it named,
//   so a disk error or an unmounted disk is enough.
// - It's *lost* if it's missing, and its mod is known not to have it any more. A drop unlinks and
//   forgets such a file, so a disk error or an unmounted disk mustn't count.
import file_details
import io
import system
import ./names { key_of }
import ./ranking { Source, Stamp }
import ./record { Goal }

// Each path is below the mods folder.
pub data Changes { changed: List<Text> = [], missing: List<Text> = [] }

pub fn Changes.since(deployed: Goal) -> Changes {
  // Whatever has become of the mods folder, looking at it stops no command.
  claim succeeds

  var changes = Changes {}
  for _, winner in deployed.winners {
    path = winner.in_library()
    match stamp_at("{deployed.library}/{path}") {
      none => changes.missing.push(path)
      some(now) => if winner.stamp is some(then) and then != now { changes.changed.push(path) }
    }
  }

  changes
}

// Finds the winners that are lost, and below each, the lost files down to one that's still there.
pub fn lost_files(goal: Goal) -> Set<Source> {
  var lost = Set<Source>(), unfilled = Set<Text>()
  for key, winner in goal.winners {
    if not is_known_missing(goal.library, winner) { continue }
    lost.add(winner)
    unfilled.add(key)
  }

  if lost.is_empty() { return lost }

  for file in goal.overridden else [] {
    key = key_of(file.in_game())
    if not unfilled.has(key) { continue }
    if is_known_missing(goal.library, file) { lost.add(file) } else { unfilled.swap_remove(key) }
  }

  // This comes last, since the mods' disk may be unmounted at any moment.
  if has_anything(goal.library) { lost } else { Set() }
}

// Whether the disk says that there's no regular file. An error shows nothing of the kind.
fn is_known_missing(library: Str, file: Source) -> Bool {
  path = system.any_path("{library}/{file.in_library()}")
  found = file_details.metadata(path, follow: false) catch _ { return false }
  found?.kind != :file
}

// A disk that isn't mounted leaves an empty folder, or none.
fn has_anything(library: Str) -> Bool {
  installed = io.list_names(system.any_path(library)) catch _ { return false }
  not installed.is_empty()
}

// Whether a mod's folder can be listed, and has no file but those that are deployed.
pub fn is_wholly_deployed(deployed: Goal, mod: Str) -> Bool {
  var linked = Set<Text>()
  for _, winner in deployed.winners {
    if winner.mod == mod { linked.add(winner.path) }
  }

  entries = io.walk(system.any_path("{deployed.library}/{mod}"), _ => true) catch _ { return false }
  entries.all(entry => entry.stat.kind is :folder or linked.has(entry.name))
}

// Returns none unless there's a regular file that can be looked at. Links on the way to it are
// followed, as they are when the game reads it.
pub fn stamp_at(target: Str) -> Stamp? {
  file = try (file_details.metadata(system.any_path(target), follow: false) catch _ { none })
  if file.kind is :file { Stamp(file.size, file.modified) } else { none }
}
