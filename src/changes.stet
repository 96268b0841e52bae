// Finds the mods' files that are no longer as the latest deploy found them. Two words for a
// file that isn't there differ on purpose:
// - It's *missing* if it can't be found as a regular file, for any reason. That only gets it named,
//   so a disk error or an unmounted disk is enough.
// - It's *lost* if it's missing, and its mod is known not to have it any more. A drop unlinks and
//   forgets such a file, so a disk error or an unmounted disk mustn't count.
import ./installed { has_anything, is_known_missing, stamp_at }
import ./names { key_of }
import ./ranking { Source }
import ./record { Goal }

// Each path is below the mods folder.
pub data Changes { changed: List<Text> = [], missing: List<Text> = [] }

pub fn Changes.since(deployed: Goal) -> Changes {
  // Whatever has become of the mods folder, looking at it stops no command.
  claim succeeds

  var changes = Changes {}
  for _, winner in deployed.winners {
    match stamp_at(deployed.target_of(winner)) {
      none => changes.missing.push(winner.in_library())
      some(now) => if winner.stamp is some(then) and then != now {
        changes.changed.push(winner.in_library())
      }
    }
  }

  changes
}

// Finds the winners that are lost, and below each, the lost files down to one that's still there.
pub fn lost_files(goal: Goal) -> Set<Source> {
  var lost = Set<Source>(), unfilled = Set<Text>()
  for key, winner in goal.winners {
    if not is_known_missing(goal.target_of(winner)) { continue }
    lost.add(winner)
    unfilled.add(key)
  }

  if lost.is_empty() { return lost }

  for file in goal.overridden else [] {
    key = key_of(file.in_game())
    if not unfilled.has(key) { continue }
    if is_known_missing(goal.target_of(file)) { lost.add(file) } else { unfilled.swap_remove(key) }
  }

  // This comes last, since the mods' disk may be unmounted at any moment.
  if has_anything(goal.library) { lost } else { Set() }
}
