// The two records that a switch saves: one before its first step, and one after its last.
import ./layout { Layout }
import ./moved { may_seem_moved, seeming_moved }
import ./names { folders_of, is_inside, key_of }
import ./plan { Plan }
import ./record { Goal, Record }
import ./survey { Survey }

// A folder is recorded before it's made, or after a kill it would pass for one of the game's.
pub fn begun(before: Record, goal: Goal, survey: Survey, plan: Plan) -> Record {
  claim not result.is_finished and identical(result.goal, goal)
  claim every key: Text {
    result.made_folders.has(key)
      == (before.made_folders.has(key) or any folder in plan.make_folders { key_of(folder) == key })
  }

  // Wherever the switch stops, the record has the folders of each link and stored original.
  claim every folder: Text {
    result.has_links_in(folder)
      == (not may_seem_moved(folder, survey, plan) and any path: Text {
        (survey.links.has(path) or plan.link.has(path) or survey.stored.has(path))
          and is_inside(path, folder)
      })
  }

  made_folders = before.made_folders.union(Set.of(plan.make_folders.map(key_of)))
  folders = folders_of(survey.links.keys() + plan.link.keys() + survey.stored)
  link_folders = folders.difference(seeming_moved(folders, survey, plan))
  Record { goal, made_folders, is_finished: false, link_folders, mislaid: plan.return_mislaid }
}

// A folder that's no longer wanted is forgotten, since the game may go on to make one of that name.
pub fn finished(during: Record, layout: Layout) -> Record {
  claim result.is_finished and identical(result.goal, during.goal)
  claim every key: Text {
    result.made_folders.has(key)
      == (during.made_folders.has(key) and any folder in layout.folders { key_of(folder) == key })
  }

  claim every folder: Text {
    result.has_links_in(folder) == any link, _ in layout.links { is_inside(link, folder) }
  }

  made_folders = during.made_folders.intersection(Set.of(layout.folders.map(key_of)))
  link_folders = folders_of(layout.links.keys())
  Record { goal: during.goal, made_folders, link_folders, mislaid: [] }
}
