// Works out the goal that's left when one mod is dropped from a deployed game.
import printf { replace_control_chars }
import system
import ./changes
import ./names { key_of }
import ./ranking { Mod, Source }
import ./record { Goal, Record }

pub type Refusal = half_made | not_deployed(typed: Text) | unrecorded(mod: Text)

pub Refusal is Shown {
  fn text(self) -> LogLine {
    match self {
      :half_made => "a switch is half made, so run recover first"
      :not_deployed(typed) => system.unquoted_line("no deployed mod is named {typed}")
      :unrecorded(mod) =>
        "an older build didn't record which files {mod} overrides; deploy again, and then drop it"
    }
  }
}

pub fn remaining_goal(before: Record, typed: Str) -> Goal {
  if not before.is_finished { fail Refusal.half_made }

  goal = before.goal
  mod = deployed_name(goal.mods, typed) else fail Refusal.not_deployed(typed)
  overridden = goal.overridden else return remaining_of_older_build(goal, mod)
  files = goal.winners.values() + without_lost(overridden, goal, mod)
  Goal.of(goal.library, others(goal.mods, mod, files))
}

// An older build saved neither the overridden files nor the rules, which can place a file anywhere.
// So any file of a lower mod's that isn't deployed may be next at one of the dropped mod's paths.
fn remaining_of_older_build(goal: Goal, dropped: Str) -> Goal {
  rank = goal.mods.find(dropped) else panic("the dropped mod was found among these")
  if goal.winners.any((_, winner) => winner.mod == dropped)
      and not goal.mods[rank + 1..].all(lower => changes.is_wholly_deployed(goal, lower)) {
    fail Refusal.unrecorded(dropped)
  }

  remaining = Goal.of(goal.library, others(goal.mods, dropped, goal.winners.values()))
  Goal { ..remaining, overridden: none }
}

// A name with a control character may also be typed as the status shows it.
fn deployed_name(mods: [Text], typed: Str) -> Text? {
  key = key_of(typed)
  mods.first_where(mod => key_of(mod) == key)
    else mods.first_where(mod => key_of(replace_control_chars(mod)) == key)
}

// Leaves out each lost file that a drop would uncover, since its link would hide a working file.
fn without_lost(overridden: [Source], goal: Goal, dropped: Str) -> List<Source> {
  var kept = List<Source>(), refilled = Set<Text>()
  for file in overridden {
    key = key_of(file.in_game())
    if goal.winners.get(key)?.mod == dropped and not refilled.has(key) {
      if changes.is_lost(goal.library, file) { continue }
      refilled.add(key)
    }

    kept.push(file)
  }

  kept
}

// Puts the mods other than `dropped` together again from their files.
fn others(mods: [Text], dropped: Str, files: [Source]) -> List<Mod> {
  by_mod = files.group_by(file => file.mod)
  mods.filter(mod => mod != dropped).map(mod => Mod(mod, by_mod.get(mod) else []))
}
