// A switch takes a game from whatever state it's in to a goal.
import io
import ./layout { Layout }
import ./names { key_of }
import ./originals { Originals }
import ./plan { Plan }
import ./record { Goal, Record }
import ./steps { Retired }
import ./survey { Survey }

pub data Outcome { mods: List<Text>, plan: Plan, retired: List<Retired> }

// The caller holds the game's lock.
pub fn switch_to(game: io.Folder, goal: Goal) -> Outcome {
  before = Record.load(game)
  survey = Survey.of(game)
  layout = Layout.of(survey, Originals.of(survey, before.made_folders), goal.library, goal.winners)
  plan = Plan.between(survey, layout)

  // A folder is recorded before it's made, or after a kill it would pass for one of the game's.
  made_folders = before.made_folders.union(Set.of(plan.make_folders.map(key_of)))
  if not plan.is_empty() { Record { goal, made_folders }.save(game) }

  retired = steps.apply(game, plan)
  if goal.mods.is_empty() {
    record.forget(game)
  } else {
    remaining = made_folders.intersection(Set.of(layout.folders.map(key_of)))
    Record { goal, made_folders: remaining }.save(game)
  }

  Outcome { mods: goal.mods, plan, retired }
}
