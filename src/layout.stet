// Works out how the game's folder should look, down to the spelling of each name.
import ./names { folders_above, is_inside, join, key_of, last_name_of, parent_of }
import ./originals { Originals, is_by_key }
import ./ranking { Source }
import ./survey { Survey }

pub data Layout {
  links: Map<Text, Text>,  // each link, with the absolute path of a mod's file
  homes: Map<Text, Text>,  // each stored original that's still current, with its place in the game
  folders: Set<Text>,
}

// Why a set of mods can't be laid over this game. A mod's path begins with the mod's name.
pub type Clash = file_and_folder(file: Text, folder: Text) | twins(first: Text, second: Text)

pub Clash is Shown {
  fn text(self) -> LogLine {
    match self {
      :file_and_folder(file, folder) => "{file} is a file, but {folder} needs a folder there"
      :twins(first, second) =>
        "the game has both {first} and {second}, so it's unclear which one a mod overrides"
    }
  }
}

// `library` is the absolute path of the mods folder.
pub fn Layout.of(
  survey: Survey,
  originals: Originals,
  library: Str,
  winners: Map<Text, Source>,
) -> Layout {
  proved require is_by_key(originals.files)

  // Every stored original has a place to go back to, unless an update has taken it.
  claim if succeeds {
    every path in survey.stored { result.homes.has(path) != originals.superseded.has(path) }
  }

  // A deploy is refused just when its files can't all be there.
  claim fails == any key, _ in winners { clashes(originals, winners, key) }

  // A restore is never refused, and leaves no link.
  claim if winners.is_empty() { succeeds and result.links.is_empty() }

  refuse_clashes(originals, winners)

  var speller = Speller(survey, originals), homes = Map<Text, Text>()
  for path in survey.stored {
    if originals.superseded.has(path) { continue }

    // An update may have removed the folder, or changed its case.
    homes[path] = if survey.folders.has(parent_of(path)) { path } else { speller.file(path) }
  }

  var links = Map<Text, Text>()
  for key, winner in winners {
    path = if originals.files.get(key) is some([original]) {
      homes.get(original) else original
    } else {
      speller.file(winner.path)
    }

    links[path] = "{library}/{winner.in_library()}"
  }

  var folders = originals.folders
  for _, home in homes { folders.extend(folders_above(home)) }
  for path, _ in links { folders.extend(folders_above(path)) }

  Layout { links, homes, folders }
}

// Whether the winner at this key is above or below another file, is in a folder's place, or would
// override more than one of the game's files.
pub spec fn clashes(originals: Originals, winners: Map<Text, Source>, key: Text) -> Bool {
  (any other, _ in winners { is_inside(other, key) })
    or (any file, _ in originals.files { is_inside(file, key) or is_inside(key, file) })
    or (any folder in originals.folders { key_of(folder) == key })
    or (originals.files.get(key) is some(spellings) and spellings.size > 1)
}

fn refuse_clashes(originals: Originals, winners: Map<Text, Source>) {
  proved require is_by_key(originals.files)
  claim fails == any key, _ in winners { clashes(originals, winners, key) }

  var needed = needed_by_game(originals)
  spec by_game = needed
  for key, winner in winners {
    invariant every folder: Text {
      needed.has(folder)
        == (by_game.has(folder)
          or any done, _ in winners { not _rest.has(done) and is_inside(done, folder) })
    }

    invariant every done, _ in winners {
      _rest.has(done) or every file, _ in originals.files { not is_inside(done, file) }
    }

    if folders_above(key).first_where(folder => originals.files.has(folder)) is some(file) {
      fail Clash.file_and_folder(originals.files[file][0], winner.in_library())
    }

    need_folders(edit needed, key, winner.in_library())
  }

  for key, winner in winners {
    invariant every done, _ in winners { _rest.has(done) or not clashes(originals, winners, done) }

    if needed.get(key) is some(folder) { fail Clash.file_and_folder(winner.in_library(), folder) }
    if originals.files.get(key) is some([first, second, ..]) { fail Clash.twins(first, second) }
  }
}

// Returns each folder's key, with something of the game's that needs it to be a folder.
fn needed_by_game(originals: Originals) -> Map<Text, Text> {
  claim every key: Text {
    result.has(key)
      == ((any folder in originals.folders { key_of(folder) == key })
        or any file, _ in originals.files { is_inside(file, key) })
  }

  var needed = Map<Text, Text>()
  for folder in originals.folders { needed[key_of(folder)] = folder }
  for key, spellings in originals.files { need_folders(edit needed, key, spellings[0]) }
  needed
}

// Notes that `file` needs the folders above its key, unless something else already does.
fn need_folders(edit needed: Map<Text, Text>, key: Str, file: Str) {
  claim every folder: Text {
    needed.has(folder) == ((old needed).has(folder) or is_inside(key, folder))
  }

  for folder in folders_above(key) {
    if not needed.has(folder) { needed[folder] = file }
  }
}

// Gives each folder one spelling: the game's, or else the one that's on the disk, so that no link
// has to move, or else the first that's asked for. Both maps are by key.
type Speller { chosen: Map<Text, Text>, on_disk: Map<Text, Text> }

fn Speller.new(survey: Survey, originals: Originals) -> Speller {
  Speller {
    // Sorting makes the choice between a game's "Data" and "data" the same in every run.
    chosen: Map.of(originals.folders.keys().sorted(), folder => (key_of(folder), folder)),
    on_disk: Map.of(survey.folders.keys(), folder => (key_of(folder), folder)),
  }
}

fn Speller.file(edit self, path: Str) -> Text { join(@folder(parent_of(path)), last_name_of(path)) }

fn Speller.folder(edit self, path: Str) -> Text {
  if path.is_empty() { return "" }

  key = key_of(path)
  if @chosen.get(key) is some(spelling) { return spelling }

  preferred: Text = @on_disk.get(key) else path
  spelling = @file(preferred)
  @chosen[key] = spelling
  spelling
}
