// All that a switch decides, from what's in the game's folder to the steps. The claims here are the
// player's rules, in terms of just those two and the goal.
import ./layout { Layout, are_links_for, is_home_of }
import ./names { has_key, is_inside, is_same_name }
import ./originals { Originals, has_lost_its_place, has_no_update, is_games_folder, is_listed }
import ./plan { Plan, link_after }
import ./ranking { are_by_key }
import ./record { Goal }
import ./survey { Survey }

pub data Course { layout: Layout, plan: Plan }

// `made_folders` has the keys of the folders that modlayer made.
pub fn Course.of(survey: Survey, made_folders: Set<Text>, goal: Goal) -> Course {
  // The game ends up with one link for each winner, and no others.
  claim if succeeds and are_by_key(goal.winners) {
    are_links_for(result.layout.links, goal.winners, goal.library) and every path: Text {
      link_after(survey, result.plan, path) == result.layout.links.get(path)
    }
  }

  // A file in the game, even an update's, is stored if a mod overrides it, and otherwise stays.
  claim if succeeds and are_by_key(goal.winners) {
    every path in survey.files { result.plan.store.has(path) == is_supplied(goal, path) }
  }

  // A stored original is superseded just when an update has taken its place.
  claim if succeeds {
    every path in survey.stored {
      result.plan.supersede.has(path) == has_lost_its_place(survey, made_folders, path)
    }
  }

  // Any other goes back, unless a mod overrides it.
  claim if succeeds and are_by_key(goal.winners) {
    every path in survey.stored {
      result.plan.put_back.has(path)
        == not (result.plan.supersede.has(path) or is_supplied(goal, path))
    }
  }

  // It goes to its own place, and never over or beside a newer file of that name.
  claim if succeeds {
    every path, home in result.plan.put_back {
      is_home_of(home, path, survey) and has_no_update(survey, path)
    }
  }

  // A restore leaves no original's place empty, unless the game has a real file of that name.
  claim if succeeds and goal.winners.is_empty() {
    every path in survey.stored {
      not survey.vacant.has(path) or result.plan.put_back.has(path) or any file in survey.files {
        file == path or (is_same_name(file, path) and not survey.other_links.has(file))
      }
    }
  }

  // An update's folder that was stored always goes back.
  claim if succeeds { result.plan.return_mislaid == survey.mislaid }

  // A folder of the game's is never removed, even an empty one.
  claim if succeeds {
    every folder in result.plan.remove_folders { not is_games_folder(survey, made_folders, folder) }
  }

  // A restore is never refused. It removes every link, and each folder that was only for links.
  claim if goal.winners.is_empty() {
    succeeds
      and result.plan.link.is_empty()
      and (every path, _ in survey.links { result.plan.unlink.has(path) })
      and every folder in survey.folders {
        result.plan.remove_folders.has(folder)
          or is_games_folder(survey, made_folders, folder)
          or any path, home in result.plan.put_back {
            is_inside(path, folder) or is_inside(home, folder)
          }
      }
  }

  originals = Originals.of(survey, made_folders)
  layout = Layout.of(survey, originals, goal.library, goal.winners)
  prove every path in survey.files {
    if are_by_key(goal.winners) { layout.links.has(path) == is_supplied(goal, path) }
  } by {
    prove is_listed(originals.files, path)
    prove not layout.homes.has(path)
    prove if layout.links.has(path) { is_supplied(goal, path) }
    prove if is_supplied(goal, path) { layout.links.has(path) }
  }

  prove every path, home in layout.homes {
    if are_by_key(goal.winners) { layout.links.has(home) == is_supplied(goal, path) }
  } by {
    prove is_listed(originals.files, path)
    prove is_same_name(home, path)
    prove if layout.links.has(home) { is_supplied(goal, path) }
    prove if is_supplied(goal, path) { layout.links.has(home) }
  }

  Course { plan: Plan.between(survey, layout), layout }
}

spec fn is_supplied(goal: Goal, path: Text) -> Bool {
  any key, _ in goal.winners { has_key(path, key) }
}
