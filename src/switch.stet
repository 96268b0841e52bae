// A switch takes a game from whatever state it's in to a goal. Callers hold the game's lock.
import io
import ./course { Course }
import ./layout { Layout }
import ./names { key_of, store }
import ./plan { Plan }
import ./record { Goal, Record }
import ./steps { Retired }
import ./survey { Survey }

pub data Outcome { mods: List<Text>, plan: Plan, retired: List<Retired> }

pub data HalfMade { cause: io.Error }

pub HalfMade is Shown {
  fn text(self) -> LogLine {
    "{@cause}; the switch is half made, so run recover or restore"
  }
}

pub fn switch_to(game: io.Folder, goal: Goal) -> Outcome { run(game, resume(game), goal) }

// Finishes a half-made switch, or returns none if there isn't one. The steps are planned afresh,
// since the game may have been updated meanwhile.
pub fn recover(game: io.Folder) -> Outcome? {
  before = resume(game)
  if before.is_finished { none } else { run(game, before, before.goal) }
}

// Loads the record, and syncs what the last run did, since this one will build on it. Even a run
// that looks finished may have been killed just before its last sync.
fn resume(game: io.Folder) -> Record {
  before = Record.load(game)
  if before.is_finished { game.sync_all([store, ""]) } else { game.sync_tree() }
  before
}

fn run(game: io.Folder, before: Record, goal: Goal) -> Outcome {
  // The steps lead from the game as it was just found to this goal.
  claim before steps.apply(_, plan) {
    last Survey.of returned survey
      and identical(plan, Course.of(survey, before.made_folders, goal).plan)
  }

  // No step is taken until recovery would know the goal, and each folder that's about to be made.
  claim before steps.apply(_, plan) {
    plan.is_empty()
      or (last Record.save(saved, _) returned _ and identical(saved, begun(before, goal, plan)))
  }

  // A switch counts as finished only once all of its steps have succeeded.
  claim before record.forget(_) { steps.apply returned _ and goal.mods.is_empty() }
  claim before Record.save(saved, _) {
    not saved.is_finished
      or (steps.apply returned _
        and last Course.of returned course
        and identical(saved, finished(begun(before, goal, course.plan), course.layout)))
  }

  var retired = steps.clear_outgoing(game)  // A killed run may have left some.
  Course { layout, plan } = take Course.of(Survey.of(game), before.made_folders, goal)

  during = begun(before, goal, plan)
  if not plan.is_empty() { during.save(game) }

  retired += steps.apply(game, plan) catch cause { fail HalfMade { cause } }
  if goal.mods.is_empty() { record.forget(game) } else { finished(during, layout).save(game) }

  Outcome { mods: goal.mods, plan, retired }
}

// A folder is recorded before it's made, or after a kill it would pass for one of the game's.
fn begun(before: Record, goal: Goal, plan: Plan) -> Record {
  claim not result.is_finished and identical(result.goal, goal)
  claim every key: Text {
    result.made_folders.has(key)
      == (before.made_folders.has(key) or any folder in plan.make_folders { key_of(folder) == key })
  }

  made_folders = before.made_folders.union(Set.of(plan.make_folders.map(key_of)))
  Record { goal, made_folders, is_finished: false }
}

// A folder that's no longer wanted is forgotten, since the game may go on to make one of that name.
fn finished(during: Record, layout: Layout) -> Record {
  claim result.is_finished and identical(result.goal, during.goal)
  claim every key: Text {
    result.made_folders.has(key)
      == (during.made_folders.has(key) and any folder in layout.folders { key_of(folder) == key })
  }

  made_folders = during.made_folders.intersection(Set.of(layout.folders.map(key_of)))
  Record { goal: during.goal, made_folders }
}

// Returns the steps that a switch would take.
pub fn preview(game: io.Folder, before: Record, goal: Goal) -> Plan {
  Course.of(Survey.of(game), before.made_folders, goal).plan
}
