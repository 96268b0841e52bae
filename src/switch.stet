// A switch takes a game from whatever state it's in to a goal. Callers hold the game's lock.
import io
import ./layout { Layout }
import ./names { key_of, store }
import ./originals { Originals }
import ./plan { Plan }
import ./record { Goal, Record }
import ./steps { Retired }
import ./survey { Survey }

pub data Outcome { mods: List<Text>, plan: Plan, retired: List<Retired> }

pub data HalfMade { cause: io.Error }

pub HalfMade is Shown {
  fn text(self) -> LogLine {
    "{@cause}; the switch is half made, so run recover or restore"
  }
}

pub fn switch_to(game: io.Folder, goal: Goal) -> Outcome { run(game, resume(game), goal) }

// Finishes a half-made switch, or returns none if there isn't one. The steps are planned afresh,
// since the game may have been updated meanwhile.
pub fn recover(game: io.Folder) -> Outcome? {
  before = resume(game)
  if before.is_finished { none } else { run(game, before, before.goal) }
}

// Loads the record, and syncs what the last run did, since this one will build on it. Even a run
// that looks finished may have been killed just before its last sync.
fn resume(game: io.Folder) -> Record {
  before = Record.load(game)
  if before.is_finished { game.sync_all([store, ""]) } else { game.sync_tree() }
  before
}

fn run(game: io.Folder, before: Record, goal: Goal) -> Outcome {
  var retired = steps.clear_outgoing(game)  // A killed run may have left some.
  survey = Survey.of(game)
  layout = layout_for(survey, before, goal)
  plan = Plan.between(survey, layout)

  // A folder is recorded before it's made, or after a kill it would pass for one of the game's.
  made_folders = before.made_folders.union(Set.of(plan.make_folders.map(key_of)))
  if not plan.is_empty() { Record { goal, made_folders, is_finished: false }.save(game) }

  retired += steps.apply(game, plan) catch cause { fail HalfMade { cause } }
  if goal.mods.is_empty() {
    record.forget(game)
  } else {
    remaining = made_folders.intersection(Set.of(layout.folders.map(key_of)))
    Record { goal, made_folders: remaining }.save(game)
  }

  Outcome { mods: goal.mods, plan, retired }
}

// Returns the steps that a switch would take.
pub fn preview(game: io.Folder, before: Record, goal: Goal) -> Plan {
  survey = Survey.of(game)
  Plan.between(survey, layout_for(survey, before, goal))
}

fn layout_for(survey: Survey, before: Record, goal: Goal) -> Layout {
  Layout.of(survey, Originals.of(survey, before.made_folders), goal.library, goal.winners)
}
