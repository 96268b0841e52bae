// Works out what's left of a deployed game's goal, when a mod is dropped or has lost files.
import printf { replace_control_chars }
import system
import ./changes { Changes }
import ./names { key_of }
import ./ranking { Mod, Source, are_by_key, is_in_any }
import ./record { Goal, Record }
import ./unrecorded

pub data Remainder { goal: Goal, lost: Set<Source> }

pub type Refusal = half_made | not_deployed(typed: Text)

pub Refusal is Shown {
  fn text(self) -> LogLine {
    match self {
      :half_made => "a switch is half made, so run recover first"
      :not_deployed(typed) => system.unquoted_line("no deployed mod is named {typed}")
    }
  }
}

pub fn Remainder.of(before: Record, typed: Str) -> Remainder {
  claim if succeeds {
    is_drop_of(before, typed, result.goal) and result.goal.is_ranked() and avoids_lost(result.goal)
  }

  // It keeps just the right files, even in an older build's game.
  claim if succeeds and are_by_key(before.goal.winners) { result.keeps_files_of(before.goal) }

  if not before.is_finished { fail Refusal.half_made }

  goal = before.goal
  mod = deployed_name(goal.mods, typed) else fail Refusal.not_deployed(typed)
  if goal.overridden is none { unrecorded.without_mod(goal, mod) } else { without_mod(goal, mod) }
}

pub fn without_mod(goal: Goal, dropped: Str) -> Remainder {
  claim if succeeds {
    is_without(result.goal, goal, dropped) and result.goal.is_ranked() and avoids_lost(result.goal)
  }

  claim if succeeds { result.keeps_files_of(goal) }

  others = reranked(goal, goal.mods.filter(mod => mod != dropped), Set())
  lost = changes.lost_files(others)
  Remainder { goal: passing_over(others, lost), lost }
}

// Whether it has just the files of the remaining mods that aren't lost.
pub spec fn Remainder.keeps_files_of(self, before: Goal) -> Bool {
  every file: Source {
    @goal.has_file(file)
      == (before.has_file(file) and @goal.mods.has(file.mod) and not @lost.has(file))
  }
}

// The goal that the status's steps lead to, or none if that's just the saved one. A deploy wouldn't
// find a lost file, but a recovery would link it.
pub fn status_goal(saved: Record, found: Changes) -> Goal? {
  may_have_lost = not found.missing.is_empty()  // This saves looking at every file again.
  if saved.is_finished and may_have_lost { without_lost(saved.goal) } else { none }
}

fn without_lost(goal: Goal) -> Goal {
  claim if succeeds { avoids_lost(result) }

  passing_over(goal, changes.lost_files(goal))
}

// Whether no link is to lead to a file that was just found lost.
pub spec fn avoids_lost(goal: Goal) -> Bool {
  last changes.lost_files returned lost and every _, winner in goal.winners { not lost.has(winner) }
}

pub spec fn is_drop_of(before: Record, typed: Str, after: Goal) -> Bool {
  before.is_finished
    and deployed_name(before.goal.mods, typed) is some(mod)
    and before.goal.mods.has(mod)
    and is_without(after, before.goal, mod)
}

// A name with a control character may also be typed as the status shows it.
fn deployed_name(mods: [Text], typed: Str) -> Text? {
  key = key_of(typed)
  mods.first_where(mod => key_of(mod) == key)
    else mods.first_where(mod => key_of(replace_control_chars(mod)) == key)
}

// Forgets the lost files, since a link to one would hide a working file.
fn passing_over(take goal: Goal, lost: Set<Source>) -> Goal {
  if lost.is_empty() { goal } else { reranked(goal, goal.mods, lost) }
}

// Ranks these mods again, from the goal's files that aren't lost.
fn reranked(goal: Goal, mods: [Text], lost: Set<Source>) -> Goal {
  claim if succeeds {
    result.library == goal.library
      and result.mods == mods
      and are_by_key(result.winners)
      and every _, winner in result.winners { mods.has(winner.mod) and not lost.has(winner) }
  }

  claim if succeeds { result.is_ranked() }

  // Each file is as the deploy found it, with the same stamp and the same path in the game.
  claim if succeeds {
    every file: Source {
      result.has_file(file) == (goal.has_file(file) and mods.has(file.mod) and not lost.has(file))
    }
  }

  var files = goal.winners.values() + (goal.overridden else [])
  files.retain(file => not lost.has(file))
  Goal.of(goal.library, regrouped(mods, files))
}

fn regrouped(mods: [Text], files: [Source]) -> List<Mod> {
  claim if succeeds { result.map(mod => mod.name) == mods }
  claim if succeeds {
    every file: Source {
      is_in_any(result, file) == (mods.has(file.mod) and files.has(file))
    }
  }

  by_mod = files.group_by(file => file.mod)
  prove every file: Source {
    files.has(file) == (by_mod.get(file.mod) is some(own) and own.has(file))
  }

  mods.map(mod => Mod(mod, by_mod.get(mod) else []))
}

// The other mods keep their order, and no link is to lead to a file of the dropped one.
spec fn is_without(after: Goal, before: Goal, dropped: Str) -> Bool {
  after.library == before.library
    and after.mods == before.mods.filter(mod => mod != dropped)
    and are_by_key(after.winners)
    and every _, winner in after.winners { winner.mod != dropped }
}
