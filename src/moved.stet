// Notices a folder that was moved away with mods in it, and linked back. A survey doesn't follow
// the link, so a switch would leave those mods in place, and take the link for an update's file.
import io
import ./mislaid
import ./names { folders_of, is_inside, key_of, originals_folder, store }
import ./plan { Plan }
import ./record { Record }
import ./survey { Survey }

pub data Moved { link: Text }

pub Moved is Shown {
  fn text(self) -> LogLine {
    "{@link} is a link in place of a folder that has mods in it; put the folder back in its place"
  }
}

// Surveys a game, unless a link has taken the place of such a folder.
pub fn checked_survey(game: io.Folder, record: Record) -> Survey {
  claim if succeeds {
    last Survey.of returned found
      and last mislaid.counted_in_game(_, _, given) returned survey
      and identical(given, found)
      and identical(result, survey)
      and is_in_place(result, record)
  }

  refuse_link_at(game, originals_folder)

  // A mod's link over a mislaid folder would otherwise seem to be in that folder's place.
  survey = mislaid.counted_in_game(game, record, Survey.of(game))
  if link_for_folder(survey, record) is some(link) { fail Moved { link } }
  if stored_link_for_folder(survey, record) is some(link) {
    fail Moved { link: "{originals_folder}/{link}" }
  }

  survey
}

// Loads the record, unless a link has taken the place of the store.
pub fn checked_record(game: io.Folder) -> Record {
  refuse_link_at(game, store)
  Record.load(game)
}

fn refuse_link_at(game: io.Folder, folder: Str) {
  if game.stat(folder)?.kind == :link { fail Moved { link: folder } }
}

// Only the record tells a folder of the store's that was linked back from a displaced link.
fn stored_link_for_folder(survey: Survey, record: Record) -> Text? {
  folder_keys = record.link_folder_keys()
  survey.stored_links.keys().first_where(link => folder_keys.has(key_of(link)))
}

// Whether no link stands where a stored original, or a link that was recorded, has a folder.
pub spec fn is_in_place(survey: Survey, record: Record) -> Bool {
  every link: Text {
    if is_link(survey, link) {
      (every path in survey.stored { not is_inside(path, link) })
        and not (record.has_links_in(link) and (survey.other_links.has(link) or record.is_finished))
    }
  }
}

spec fn is_link(survey: Survey, path: Text) -> Bool {
  survey.other_links.has(path) or survey.links.has(path)
}

fn link_for_folder(survey: Survey, record: Record) -> Text? {
  claim if result is none { is_in_place(survey, record) }

  // A link that's beside a folder of its name is left alone, unless its own spelling was saved.
  claim if result is some(link) {
    is_link(survey, link)
      and (record.has_links_in(link)
        or (any path in survey.stored + survey.outgoing { is_inside(path, link) })
        or every folder in survey.folders { key_of(folder) != key_of(link) })
  }

  links = survey.other_links.keys() + survey.links.keys()
  emptied = folders_of(survey.stored + survey.outgoing)
  if links.first_where(link => emptied.has(link)) is some(link) { return link }

  // In a half-made switch, a link of ours may rightly come before or after a folder of its name.
  suspects = if record.is_finished { links } else { survey.other_links.keys() }
  if suspects.first_where(link => record.has_links_in(link)) is some(link) { return link }

  // With no folder of its name beside it, a link is in that folder's place in any case.
  lost = Set.of(emptied.map(key_of))
    .union(record.link_folder_keys())
    .difference(Set.of(survey.folders.map(key_of)))
  suspects.first_where(link => lost.has(key_of(link)))
}

// Whether a link that's already there would seem to replace this folder, if the switch were killed.
// It's either stored under that name, or is beside a folder that's about to be removed.
pub spec fn may_seem_moved(folder: Text, survey: Survey, plan: Plan) -> Bool {
  (any link in survey.stored_links { key_of(link) == key_of(folder) })
    or (plan.remove_folders.has(folder)
      and any link in survey.other_links { key_of(link) == key_of(folder) })
}

// A half-made switch leaves these folders out of its record, or its recovery would be refused.
pub fn seeming_moved(folders: Set<Text>, survey: Survey, plan: Plan) -> Set<Text> {
  claim every folder in folders { result.has(folder) == may_seem_moved(folder, survey, plan) }

  (stored, beside) =
    (Set.of(survey.stored_links.map(key_of)), Set.of(survey.other_links.map(key_of)))
  Set.of(folders.keys().filter(folder => stored.has(key_of(folder))))
    .union(Set.of(plan.remove_folders.filter(folder => beside.has(key_of(folder)))))
}
