// Works out the game as it would be with no mods.
import ./names { folders_above, key_of }
import ./survey { Survey }

pub data Originals {
  // The game's files by key, wherever they are now. Linux lets one key have several spellings.
  files: Map<Text, List<Text>>,
  // The folders on the disk that are the game's, and not only there for links.
  folders: Set<Text>,
  // Stored files whose place an update has taken. They're no longer among `files`.
  superseded: Set<Text>,
}

// `made_folders` has the keys of the folders that modlayer made.
pub fn Originals.of(survey: Survey, made_folders: Set<Text>) -> Originals {
  var files = Map<Text, List<Text>>(), folders = Set<Text>()
  for path in survey.files {
    files.get_or_insert(key_of(path), []).push(path)
    folders.extend(folders_above(path))
  }

  for folder in survey.folders {
    if made_folders.has(key_of(folder)) { continue }
    folders.add(folder)
    folders.extend(folders_above(folder))
  }

  folder_keys = Set.of(folders.map(key_of))
  superseded = Set.of(survey.stored.filter(path => is_taken(key_of(path), files, folder_keys)))
  for path in survey.stored {
    if superseded.has(path) { continue }
    files.get_or_insert(key_of(path), []).push(path)
    folders.extend(folders_above(path).filter(folder => survey.folders.has(folder)))
  }

  Originals { files, folders, superseded }
}

// A place is taken by a file or a folder of that name, or by a file where a folder above it was.
fn is_taken(key: Str, files: Map<Text, List<Text>>, folder_keys: Set<Text>) -> Bool {
  files.has(key) or folder_keys.has(key) or folders_above(key).any(above => files.has(above))
}
