// A switch takes a game from whatever state it's in to a goal. Callers hold the game's lock.
import io
import ./changes { Changes }
import ./course { Course }
import ./dropping { Remainder, avoids_lost, is_drop_of }
import ./moved { checked_record, checked_survey, is_in_place }
import ./names { store }
import ./plan { Plan }
import ./privacy
import ./progress { begun, finished }
import ./record { Goal, Record }
import ./steps { Superseded }

pub data Outcome {
  mods: List<Text>,
  plan: Plan,
  superseded: List<Superseded>,
  // The mods' files to name. The only missing ones are the lost files that a drop passed over.
  changes: Changes = Changes {},
}

pub data HalfMade { cause: io.Error }

pub HalfMade is Shown {
  fn text(self) -> LogLine {
    "{@cause}; the switch is half made, so run recover or restore"
  }
}

pub fn switch_to(game: io.Folder, goal: Goal) -> Outcome {
  run_noting_changes(game, resume(game), goal)
}

pub fn drop(game: io.Folder, mod: Str) -> Outcome {
  // No switch begins unless the last one is finished, and the mod is deployed.
  claim before run(_, saved, goal) { is_drop_of(saved, mod, goal) }
  claim before run(_, _, goal) { avoids_lost(goal) }

  before = resume(game)
  Remainder { goal, lost } = Remainder.of(before, mod)
  var outcome = run_noting_changes(game, before, goal)
  outcome.changes.missing = lost.map(file => file.in_library())
  outcome
}

fn run_noting_changes(game: io.Folder, before: Record, goal: Goal) -> Outcome {
  outcome = run(game, before, goal)

  // This comes last, since a link can be written through until it's removed.
  Outcome { ..outcome, changes: Changes { changed: Changes.since(before.goal).changed } }
}

// Finishes a half-made switch, or returns none if there isn't one. The steps are planned afresh,
// since the game may have been updated meanwhile.
pub fn recover(game: io.Folder) -> Outcome? {
  before = resume(game)
  if before.is_finished { none } else { run(game, before, before.goal) }
}

// Loads the record, and syncs what the last run did, since this one will build on it. Even a run
// that looks finished may have been killed just before its last sync.
fn resume(game: io.Folder) -> Record {
  before = checked_record(game)
  if before.is_finished { game.sync_all([store, ""]) } else { game.sync_tree() }
  before
}

fn run(game: io.Folder, before: Record, goal: Goal) -> Outcome {
  // The steps lead from the game as it was just found to this goal.
  claim before steps.apply(_, plan) {
    last checked_survey returned survey
      and identical(plan, Course.of(survey, before.made_folders, goal).plan)
  }

  // Nothing is changed while a link is found in place of a folder that has mods in it.
  claim before steps.clear_outgoing(_) { was_in_place(before) }
  claim before steps.apply(_, _) { was_in_place(before) }
  claim before Record.save(_, _) { was_in_place(before) }

  // No step is taken until recovery would know the goal, and each folder that's about to be made.
  claim before steps.apply(_, plan) {
    plan.is_empty()
      or (last Record.save(saved, _) returned _
        and last checked_survey returned survey
        and identical(saved, begun(before, goal, survey, plan)))
  }

  // A switch counts as finished only once all of its steps have succeeded.
  claim before record.forget(_) { steps.apply returned _ and goal.mods.is_empty() }
  claim before Record.save(saved, _) {
    not saved.is_finished
      or (steps.apply returned _
        and last Course.of returned course
        and last checked_survey returned survey
        and identical(saved, finished(begun(before, goal, survey, course.plan), course.layout)))
  }

  // A killed run may have left outgoing files, and an update's among them go back into the game.
  // The first survey refuses a moved folder before that, and the second finds what went back.
  var survey = checked_survey(game, before)
  var superseded = steps.clear_outgoing(game)
  if not survey.outgoing.is_empty() { survey = checked_survey(game, before) }
  Course { layout, plan } = take Course.of(survey, before.made_folders, goal)

  privacy.close_store(game)
  during = begun(before, goal, survey, plan)
  if not plan.is_empty() { during.save(game) }

  superseded += steps.apply(game, plan) catch cause { fail HalfMade { cause } }
  if goal.mods.is_empty() { record.forget(game) } else { finished(during, layout).save(game) }

  Outcome { mods: goal.mods, plan, superseded }
}

spec fn was_in_place(record: Record) -> Bool {
  last checked_survey returned survey and is_in_place(survey, record)
}

// Returns the steps that a switch would take.
pub fn preview(game: io.Folder, before: Record, goal: Goal) -> Plan {
  Course.of(checked_survey(game, before), before.made_folders, goal).plan
}
