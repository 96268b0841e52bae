// Drops a mod from a game that an older build deployed. That build saved neither the overridden
// files nor the rules, so a drop is refused if it could uncover another mod's file.
import ./dropping { Remainder }
import ./installed
import ./ranking { are_by_key }
import ./record { Goal }

pub type Unrecorded = below_dropped(mod: Text) | below_lost(mod: Text)

pub Unrecorded is Shown {
  fn text(self) -> LogLine {
    match self {
      :below_dropped(mod) =>
        "an older build didn't record which files {mod} overrides; deploy again, and then drop it"
      :below_lost(mod) =>
        "an older build didn't record what a lost file of {mod} overrides; deploy again first"
    }
  }
}

pub fn without_mod(goal: Goal, dropped: Str) -> Remainder {
  proved require goal.overridden is none
  claim if succeeds and are_by_key(goal.winners) { result.keeps_files_of(goal) }

  has_links = goal.winners.any((_, winner) => winner.mod == dropped)
  if has_links and may_override(goal, dropped, goal.mods) { fail Unrecorded.below_dropped(dropped) }

  Remainder { goal: left, lost } = dropping.without_mod(goal, dropped)
  damaged = Set.of(lost.map(file => file.mod))
  if left.mods.first_where(mod => damaged.has(mod)) is some(highest)
      and may_override(goal, highest, left.mods) {
    fail Unrecorded.below_lost(highest)
  }

  // What's overridden is still unknown, so the next drop has to be as careful.
  Remainder { goal: Goal { ..left, overridden: none }, lost }
}

// A rule can place a file anywhere. So if a mod that's lower in `order` has any file that isn't
// deployed, that file may be next at one of this mod's paths.
fn may_override(goal: Goal, mod: Str, order: [Text]) -> Bool {
  rank = order.find(mod) else panic("the mod was found among these")
  not order[rank + 1..].all(lower => is_wholly_deployed(goal, lower))
}

fn is_wholly_deployed(goal: Goal, mod: Str) -> Bool {
  var linked = Set<Text>()
  for _, winner in goal.winners {
    if winner.mod == mod { linked.add(winner.path) }
  }

  installed.has_only("{goal.library}/{mod}", linked)
}
