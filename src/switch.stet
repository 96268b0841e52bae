// A switch takes a game from whatever state it's in to a goal. Callers hold the game's lock.
import io
import ./changes { Changes }
import ./course { Course }
import ./dropping { Remainder, avoids_lost, is_drop_of }
import ./layout { Layout }
import ./moved { checked_record, checked_survey, is_in_place }
import ./names { folders_of, is_inside, key_of, store }
import ./plan { Plan }
import ./privacy
import ./record { Goal, Record }
import ./steps { Superseded }
import ./survey { Survey }

pub data Outcome {
  mods: List<Text>,
  plan: Plan,
  superseded: List<Superseded>,
  // The mods' files to name. The only missing ones are the lost files that a drop passed over.
  changes: Changes = Changes {},
}

pub data HalfMade { cause: io.Error }

pub HalfMade is Shown {
  fn text(self) -> LogLine {
    "{@cause}; the switch is half made, so run recover or restore"
  }
}

pub fn switch_to(game: io.Folder, goal: Goal) -> Outcome {
  run_noting_changes(game, resume(game), goal)
}

pub fn drop(game: io.Folder, mod: Str) -> Outcome {
  // No switch begins unless the last one is finished, and the mod is deployed.
  claim before run(_, saved, goal) { is_drop_of(saved, mod, goal) }
  claim before run(_, _, goal) { avoids_lost(goal) }

  before = resume(game)
  Remainder { goal, lost } = Remainder.of(before, mod)
  var outcome = run_noting_changes(game, before, goal)
  outcome.changes.missing = lost.map(file => file.in_library())
  outcome
}

fn run_noting_changes(game: io.Folder, before: Record, goal: Goal) -> Outcome {
  outcome = run(game, before, goal)

  // This comes last, since a link can be written through until it's removed.
  Outcome { ..outcome, changes: Changes { changed: Changes.since(before.goal).changed } }
}

// Finishes a half-made switch, or returns none if there isn't one. The steps are planned afresh,
// since the game may have been updated meanwhile.
pub fn recover(game: io.Folder) -> Outcome? {
  before = resume(game)
  if before.is_finished { none } else { run(game, before, before.goal) }
}

// Loads the record, and syncs what the last run did, since this one will build on it. Even a run
// that looks finished may have been killed just before its last sync.
fn resume(game: io.Folder) -> Record {
  before = checked_record(game)
  if before.is_finished { game.sync_all([store, ""]) } else { game.sync_tree() }
  before
}

fn run(game: io.Folder, before: Record, goal: Goal) -> Outcome {
  // The steps lead from the game as it was just found to this goal.
  claim before steps.apply(_, plan) {
    last checked_survey returned survey
      and identical(plan, Course.of(survey, before.made_folders, goal).plan)
  }

  // Nothing is changed while a link is found in place of a folder that has mods in it.
  claim before steps.clear_outgoing(_) { was_in_place(before) }
  claim before steps.apply(_, _) { was_in_place(before) }
  claim before Record.save(_, _) { was_in_place(before) }

  // No step is taken until recovery would know the goal, and each folder that's about to be made.
  claim before steps.apply(_, plan) {
    plan.is_empty()
      or (last Record.save(saved, _) returned _
        and last checked_survey returned survey
        and identical(saved, begun(before, goal, survey, plan)))
  }

  // A switch counts as finished only once all of its steps have succeeded.
  claim before record.forget(_) { steps.apply returned _ and goal.mods.is_empty() }
  claim before Record.save(saved, _) {
    not saved.is_finished
      or (steps.apply returned _
        and last Course.of returned course
        and last checked_survey returned survey
        and identical(saved, finished(begun(before, goal, survey, course.plan), course.layout)))
  }

  var survey = checked_survey(game, before)
  var superseded = steps.clear_outgoing(game)  // A killed run may have left some.
  if not survey.outgoing.is_empty() { survey = checked_survey(game, before) }
  Course { layout, plan } = take Course.of(survey, before.made_folders, goal)

  privacy.close_store(game)
  during = begun(before, goal, survey, plan)
  if not plan.is_empty() { during.save(game) }

  superseded += steps.apply(game, plan) catch cause { fail HalfMade { cause } }
  if goal.mods.is_empty() { record.forget(game) } else { finished(during, layout).save(game) }

  Outcome { mods: goal.mods, plan, superseded }
}

spec fn was_in_place(record: Record) -> Bool {
  last checked_survey returned survey and is_in_place(survey, record)
}

// A folder is recorded before it's made, or after a kill it would pass for one of the game's.
fn begun(before: Record, goal: Goal, survey: Survey, plan: Plan) -> Record {
  claim not result.is_finished and identical(result.goal, goal)
  claim every key: Text {
    result.made_folders.has(key)
      == (before.made_folders.has(key) or any folder in plan.make_folders { key_of(folder) == key })
  }

  // Wherever the switch stops, the record has the folders of each link and stored original.
  claim every folder: Text {
    result.has_links_in(folder)
      == (not may_seem_moved(folder, survey, plan) and any path: Text {
        (survey.links.has(path) or plan.link.has(path) or survey.stored.has(path))
          and is_inside(path, folder)
      })
  }

  made_folders = before.made_folders.union(Set.of(plan.make_folders.map(key_of)))
  folders = folders_of(survey.links.keys() + plan.link.keys() + survey.stored)
  link_folders = folders.difference(seeming_moved(folders, survey, plan))
  Record { goal, made_folders, is_finished: false, link_folders, mislaid: plan.return_mislaid }
}

// Whether a link that's already there would seem to replace this folder, if the switch were killed.
// It's either stored under that name, or is beside a folder that's about to be removed.
spec fn may_seem_moved(folder: Text, survey: Survey, plan: Plan) -> Bool {
  (any link in survey.stored_links { key_of(link) == key_of(folder) })
    or (plan.remove_folders.has(folder)
      and any link in survey.other_links { key_of(link) == key_of(folder) })
}

fn seeming_moved(folders: Set<Text>, survey: Survey, plan: Plan) -> Set<Text> {
  claim every folder in folders { result.has(folder) == may_seem_moved(folder, survey, plan) }

  (stored, beside) =
    (Set.of(survey.stored_links.map(key_of)), Set.of(survey.other_links.map(key_of)))
  Set.of(folders.keys().filter(folder => stored.has(key_of(folder))))
    .union(Set.of(plan.remove_folders.filter(folder => beside.has(key_of(folder)))))
}

// A folder that's no longer wanted is forgotten, since the game may go on to make one of that name.
fn finished(during: Record, layout: Layout) -> Record {
  claim result.is_finished and identical(result.goal, during.goal)
  claim every key: Text {
    result.made_folders.has(key)
      == (during.made_folders.has(key) and any folder in layout.folders { key_of(folder) == key })
  }

  claim every folder: Text {
    result.has_links_in(folder) == any link, _ in layout.links { is_inside(link, folder) }
  }

  made_folders = during.made_folders.intersection(Set.of(layout.folders.map(key_of)))
  link_folders = folders_of(layout.links.keys())
  Record { goal: during.goal, made_folders, link_folders, mislaid: [] }
}

// Returns the steps that a switch would take.
pub fn preview(game: io.Folder, before: Record, goal: Goal) -> Plan {
  Course.of(checked_survey(game, before), before.made_folders, goal).plan
}
