// Works out the goal that's left when one mod is dropped from a deployed game.
import printf { replace_control_chars }
import system
import ./changes
import ./names { key_of }
import ./ranking { Mod, Source, are_by_key, is_in_any }
import ./record { Goal, Record }

pub type Refusal = half_made | not_deployed(typed: Text) | unrecorded(mod: Text)

pub Refusal is Shown {
  fn text(self) -> LogLine {
    match self {
      :half_made => "a switch is half made, so run recover first"
      :not_deployed(typed) => system.unquoted_line("no deployed mod is named {typed}")
      :unrecorded(mod) =>
        "an older build didn't record which files {mod} overrides; deploy again, and then drop it"
    }
  }
}

pub fn remaining_goal(before: Record, typed: Str) -> Goal {
  claim if succeeds { is_drop_of(before, typed, result) }

  if not before.is_finished { fail Refusal.half_made }

  goal = before.goal
  mod = deployed_name(goal.mods, typed) else fail Refusal.not_deployed(typed)
  overridden = goal.overridden else return remaining_of_older_build(goal, mod)
  without_mod(goal, mod, without_lost(overridden, goal, mod))
}

pub spec fn is_drop_of(before: Record, typed: Str, after: Goal) -> Bool {
  before.is_finished
    and deployed_name(before.goal.mods, typed) is some(mod)
    and before.goal.mods.has(mod)
    and is_without(after, before.goal, mod)
}

// An older build saved neither the overridden files nor the rules, which can place a file anywhere.
// So any file of a lower mod's that isn't deployed may be next at one of the dropped mod's paths.
fn remaining_of_older_build(goal: Goal, dropped: Str) -> Goal {
  rank = goal.mods.find(dropped) else panic("the dropped mod was found among these")
  if goal.winners.any((_, winner) => winner.mod == dropped)
      and not goal.mods[rank + 1..].all(lower => changes.is_wholly_deployed(goal, lower)) {
    fail Refusal.unrecorded(dropped)
  }

  Goal { ..without_mod(goal, dropped, []), overridden: none }
}

// A name with a control character may also be typed as the status shows it.
fn deployed_name(mods: [Text], typed: Str) -> Text? {
  key = key_of(typed)
  mods.first_where(mod => key_of(mod) == key)
    else mods.first_where(mod => key_of(replace_control_chars(mod)) == key)
}

// Leaves out each lost file that a drop would uncover, since its link would hide a working file.
fn without_lost(overridden: [Source], goal: Goal, dropped: Str) -> List<Source> {
  var kept = List<Source>(), refilled = Set<Text>()
  for file in overridden {
    key = key_of(file.in_game())
    if goal.winners.get(key)?.mod == dropped and not refilled.has(key) {
      if changes.is_lost(goal.library, file) { continue }
      refilled.add(key)
    }

    kept.push(file)
  }

  kept
}

// Ranks the other mods again, from their winners and these overridden files.
fn without_mod(goal: Goal, dropped: Str, overridden: [Source]) -> Goal {
  claim if succeeds { is_without(result, goal, dropped) and result.is_ranked() }

  // Each file is as the deploy found it, with the same stamp and the same path in the game.
  claim if succeeds {
    every file: Source {
      result.has_file(file)
        == (result.mods.has(file.mod) and (goal.winners.values().has(file) or overridden.has(file)))
    }
  }

  others = goal.mods.filter(mod => mod != dropped)
  Goal.of(goal.library, regrouped(others, goal.winners.values() + overridden))
}

fn regrouped(mods: [Text], files: [Source]) -> List<Mod> {
  claim if succeeds { result.map(mod => mod.name) == mods }
  claim if succeeds {
    every file: Source {
      is_in_any(result, file) == (mods.has(file.mod) and files.has(file))
    }
  }

  by_mod = files.group_by(file => file.mod)
  prove every file: Source {
    files.has(file) == (by_mod.get(file.mod) is some(own) and own.has(file))
  }

  mods.map(mod => Mod(mod, by_mod.get(mod) else []))
}

// The other mods keep their order, and no link is to lead to a file of the dropped one.
spec fn is_without(after: Goal, before: Goal, dropped: Str) -> Bool {
  after.library == before.library
    and after.mods == before.mods.filter(mod => mod != dropped)
    and are_by_key(after.winners)
    and every _, winner in after.winners { winner.mod != dropped }
}
