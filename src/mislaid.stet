// A folder is mislaid if an update put it in a file's place just as a switch stored that file, so
// that it was stored instead. A switch gives it straight back unless it's killed first, but older
// builds didn't. It looks like any folder of originals, so it takes the record or the mods to tell.
import io
import ./installed
import ./names { key_of, parent_of }
import ./record { Record }
import ./survey { Survey }

// Lists each mislaid folder, and all that's in it, as if it were in the game, and not as stored.
pub fn counted_in_game(game: io.Folder, record: Record, take found: Survey) -> Survey {
  var survey = found, relisted = Set<Text>()
  for folder in survey.stored_folders {
    if relisted.has(parent_of(folder)) {
      relisted.add(folder)
    } else if is_mislaid(game, record, survey, folder) {
      relisted.add(folder)
      survey.mislaid.push(folder)
    }
  }

  if not relisted.is_empty() { relist(edit survey, relisted) }
  survey
}

// Whether a stored folder was moved there to make way for a mod's file, and can go back.
fn is_mislaid(game: io.Folder, record: Record, survey: Survey, folder: Str) -> Bool {
  match survey.links.get(folder) {
    some(target) => was_for_a_file(record, folder) or is_link_to_file(record, folder, target)
    // The link was deleted, or hasn't been made yet.
    none => was_for_a_file(record, folder)
      and survey.is_vacant(game, folder)
      and not is_superseded(survey, folder)
  }
}

// Whether the saved goal has a mod's file at this path, or the goal before it did. Of that one, a
// half-made switch saves just the folders that it found mislaid.
fn was_for_a_file(record: Record, path: Str) -> Bool {
  record.goal.winners.has(key_of(path)) or record.mislaid.has(path)
}

// This tells even if the record was deleted. The link could instead be to a folder that was moved
// away, but that doesn't lead to a file.
fn is_link_to_file(record: Record, link: Str, target: Str) -> Bool {
  not record.has_links_in(link) and installed.stamp_at(target) is not none
}

// If something else has a stored folder's name, in the game or the store, then it's a folder of
// older originals, whose place an update took.
fn is_superseded(survey: Survey, folder: Str) -> Bool {
  key = key_of(folder)
  survey.files.any(file => key_of(file) == key)
    or survey.links.any((link, _) => key_of(link) == key)
    or survey.stored.any(file => key_of(file) == key)
    or survey.stored_folders.any(other => other != folder and key_of(other) == key)
}

// Moves these folders and their files from the store's lists to the game's.
fn relist(edit survey: Survey, folders: Set<Text>) {
  for file in survey.stored {
    if not folders.has(parent_of(file)) { continue }
    survey.files.push(file)
    if survey.stored_links.has(file) { survey.other_links.add(file) }
  }

  survey.folders.add_all(folders)
  survey.stored_folders.retain(folder => not folders.has(folder))
  survey.stored.retain(file => not folders.has(parent_of(file)))
  survey.stored_links.retain(file => not folders.has(parent_of(file)))
  survey.vacant.retain(file => not folders.has(parent_of(file)))
}
