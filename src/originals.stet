// Works out the game as it would be with no mods.
import ./names { folders_above, folders_of, has_key, is_inside, is_same_name, key_of }
import ./survey { Survey }

pub data Originals {
  // The game's files by key, wherever they are now. Linux lets one key have several spellings.
  files: Map<Text, List<Text>>,
  // The folders on the disk that are the game's, and not only there for links.
  folders: Set<Text>,
  // Stored files whose place an update has taken. They're no longer among `files`.
  superseded: Set<Text>,
}

// `made_folders` has the keys of the folders that modlayer made.
pub fn Originals.of(survey: Survey, made_folders: Set<Text>) -> Originals {
  // A file in the game is always an original, and so is a stored one until it's superseded.
  claim is_by_key(result.files)
  claim every path: Text {
    is_listed(result.files, path)
      == (survey.files.has(path) or (survey.stored.has(path) and not result.superseded.has(path)))
  }

  // That happens just when an update has taken its place.
  claim every path: Text {
    result.superseded.has(path)
      == (survey.stored.has(path) and has_lost_its_place(survey, made_folders, path))
  }

  // So an older file never stands in for an update's, in any case.
  claim every path in survey.stored { result.superseded.has(path) or has_no_update(survey, path) }

  // A folder that we made is the game's only while something of the game's belongs in it.
  claim every folder: Text {
    result.folders.has(folder)
      == (is_games_folder(survey, made_folders, folder)
        or (survey.folders.has(folder) and any path in survey.stored {
          is_inside(path, folder) and not result.superseded.has(path)
        }))
  }

  var files = Map<Text, List<Text>>(), folders = games_folders(survey, made_folders)
  list_all(edit files, survey.files)
  taken = taken_among(survey.stored, files, folders)
  superseded = taken.difference(undisturbed(survey))
  prove every key: Text {
    is_taken(key, files, folders) == is_name_taken(survey, made_folders, key)
  } by {
    prove (any above, _ in files { is_inside(key, above) })
      == any file in survey.files { is_inside(key, key_of(file)) }
  }

  prove every path in survey.stored {
    taken.has(path) or every file in survey.files { not is_same_name(file, path) }
  }

  current = survey.stored.filter(path => not superseded.has(path))
  prove every path: Text {
    current.has(path) == (survey.stored.has(path) and not superseded.has(path))
  }

  list_all(edit files, current)
  holding_stored = folders_of(current)
  prove every folder: Text {
    holding_stored.has(folder)
      == any path in survey.stored { is_inside(path, folder) and not superseded.has(path) }
  }

  folders.add_all(holding_stored.intersection(survey.folders))

  Originals { files, folders, superseded }
}

pub spec fn is_by_key(files: Map<Text, List<Text>>) -> Bool {
  every key, spellings in files {
    spellings.size > 0 and every path in spellings { has_key(path, key) }
  }
}

pub spec fn is_listed(files: Map<Text, List<Text>>, path: Text) -> Bool {
  any _, spellings in files { spellings.has(path) }
}

// Whether we didn't make this folder, or else it has a file or a folder of the game's in it.
pub spec fn is_games_folder(survey: Survey, made_folders: Set<Text>, folder: Text) -> Bool {
  (any file in survey.files { is_inside(file, folder) }) or any own in survey.folders {
    not made_folders.has(key_of(own)) and (own == folder or is_inside(own, folder))
  }
}

pub spec fn has_lost_its_place(survey: Survey, made_folders: Set<Text>, path: Text) -> Bool {
  is_name_taken(survey, made_folders, key_of(path)) and not is_undisturbed(survey, path)
}

// Whether a stored file's own place is waiting for it, and no real file has its name.
pub spec fn is_undisturbed(survey: Survey, path: Text) -> Bool {
  survey.vacant.has(path) and has_no_update(survey, path)
}

// Whether the game has no file of this name, except for a symbolic link beside its vacant place.
pub spec fn has_no_update(survey: Survey, path: Text) -> Bool {
  every file in survey.files {
    not is_same_name(file, path)
      or (survey.vacant.has(path) and survey.other_links.has(file) and file != path)
  }
}

// Whether the game now has something at this key, or a file where a folder above it was.
spec fn is_name_taken(survey: Survey, made_folders: Set<Text>, key: Text) -> Bool {
  (any file in survey.files { key_of(file) == key or is_inside(key, key_of(file)) })
    or any folder: Text {
      key_of(folder) == key and is_games_folder(survey, made_folders, folder)
    }
}

fn list_all(edit files: Map<Text, List<Text>>, paths: [Text]) {
  proved require is_by_key(files)
  claim is_by_key(files)
  claim every path: Text {
    is_listed(files, path) == (is_listed(old files, path) or paths.has(path))
  }

  claim every key: Text {
    files.has(key) == ((old files).has(key) or any path in paths { key_of(path) == key })
  }

  for at, path in paths {
    invariant is_by_key(files)
    invariant every other: Text {
      is_listed(files, other) == (is_listed(old files, other) or paths[..at].has(other))
    }

    invariant every key: Text {
      files.has(key) == ((old files).has(key) or any done in paths[..at] { key_of(done) == key })
    }

    files.get_or_insert(key_of(path), []).push(path)
  }
}

fn games_folders(survey: Survey, made_folders: Set<Text>) -> Set<Text> {
  claim every folder: Text {
    result.has(folder) == is_games_folder(survey, made_folders, folder)
  }

  own = survey.folders.keys().filter(folder => not made_folders.has(key_of(folder)))
  folders_of(survey.files).union(Set.of(own)).union(folders_of(own))
}

fn undisturbed(survey: Survey) -> Set<Text> {
  claim every path: Text { result.has(path) == is_undisturbed(survey, path) }

  var real_keys = Set<Text>()
  for at, file in survey.files {
    invariant every key: Text {
      real_keys.has(key) == any done in survey.files[..at] {
        not survey.other_links.has(done) and has_key(done, key)
      }
    }

    if not survey.other_links.has(file) { real_keys.add(key_of(file)) }
  }

  free = survey.vacant.difference(Set.of(survey.files)).keys()
  var paths = Set<Text>()
  for at, path in free {
    invariant every other: Text {
      paths.has(other) == (free[..at].has(other) and has_no_update(survey, other))
    }

    if not real_keys.has(key_of(path)) { paths.add(path) }
  }

  paths
}

fn taken_among(stored: [Text], files: Map<Text, List<Text>>, folders: Set<Text>) -> Set<Text> {
  claim every path: Text {
    result.has(path) == (stored.has(path) and is_taken(key_of(path), files, folders))
  }

  claim every path in stored {
    result.has(path) or every key, _ in files { not has_key(path, key) }
  }

  folder_keys = Set.of(folders.map(key_of))
  prove every key: Text {
    folder_keys.has(key) == any folder in folders { key_of(folder) == key }
  }

  var taken = Set<Text>()
  for at, path in stored {
    invariant every other: Text {
      taken.has(other) == (stored[..at].has(other) and is_taken(key_of(other), files, folders))
    }

    key = key_of(path)
    if files.has(key) or folder_keys.has(key) or folders_above(key).any(above => files.has(above)) {
      taken.add(path)
    }
  }

  taken
}

// A place is taken by a file or a folder of that name, or by a file where a folder above it was.
spec fn is_taken(key: Text, files: Map<Text, List<Text>>, folders: Set<Text>) -> Bool {
  files.has(key)
    or (any folder in folders { key_of(folder) == key })
    or any above, _ in files { is_inside(key, above) }
}
