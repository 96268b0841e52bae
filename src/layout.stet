// Works out how the game's folder should look, down to the spelling of each name.
import ./names { folders_above, folders_of, has_key, is_inside, is_same_name, key_of, parent_of }
import ./originals { Originals, is_by_key }
import ./ranking { Source, are_by_key }
import ./survey { Survey }

pub data Layout {
  links: Map<Text, Text>,  // each link, with the absolute path of a mod's file
  homes: Map<Text, Text>,  // each stored original that's still current, with its place in the game
  folders: Set<Text>,
}

// Why a set of mods can't be laid over this game. A mod's path begins with the mod's name.
pub type Clash = file_and_folder(file: Text, folder: Text) | twins(first: Text, second: Text)

pub Clash is Shown {
  fn text(self) -> LogLine {
    match self {
      :file_and_folder(file, folder) => "{file} is a file, but {folder} needs a folder there"
      :twins(first, second) =>
        "the game has both {first} and {second}, so it's unclear which one a mod overrides"
    }
  }
}

// `library` is the absolute path of the mods folder.
pub fn Layout.of(
  survey: Survey,
  originals: Originals,
  library: Str,
  winners: Map<Text, Source>,
) -> Layout {
  proved require is_by_key(originals.files)

  claim if succeeds and are_by_key(winners) { are_links_for(result.links, winners, library) }

  // A link that overrides an original goes exactly where that belongs, so the game can't read both.
  claim if succeeds {
    every key, spellings in originals.files {
      if winners.has(key) {
        every path in spellings { result.links.has(result.homes.get(path) else path) }
      }
    }
  }

  // Every stored original has a place to go back to, unless an update has taken it.
  claim if succeeds {
    every path: Text {
      result.homes.has(path) == (survey.stored.has(path) and not originals.superseded.has(path))
    }
  }

  claim if succeeds {
    every path, home in result.homes { is_home_of(home, path, survey) }
  }

  // The game keeps its folders, and gets only those that a link or an original needs.
  claim if succeeds {
    every folder: Text {
      result.folders.has(folder)
        == (originals.folders.has(folder)
          or (any _, home in result.homes { is_inside(home, folder) })
          or any path, _ in result.links { is_inside(path, folder) })
    }
  }

  // A deploy is refused just when its files can't all be there.
  claim fails == any key, _ in winners { clashes(originals, winners, key) }

  // A restore is never refused, and leaves no link.
  claim if winners.is_empty() { succeeds and result.links.is_empty() }

  refuse_clashes(originals, winners)

  var speller = Speller(survey, originals)
  homes = homes_for(survey, originals.superseded, edit speller)
  links = links_for(winners, library, originals.files, homes, edit speller)
  folders = originals.folders.union(folders_of(homes.values())).union(folders_of(links.keys()))

  Layout { links, homes, folders }
}

// Each winner has one link, where it lands in some case, to its own file, and there are no others.
pub spec fn are_links_for(
  links: Map<Text, Text>,
  winners: Map<Text, Source>,
  library: Str,
) -> Bool {
  (every key, _ in winners {
    any path, _ in links { has_key(path, key) }
  })
    and (every path, target in links {
      any key, winner in winners {
        has_key(path, key) and leads_to(target, library, winner.mod, winner.path)
      }
    })
    and every path, _ in links {
      every other, _ in links { other == path or not is_same_name(other, path) }
    }
}

pub spec fn leads_to(target: Str, library: Str, mod: Str, path: Str) -> Bool {
  target.bytes == library.bytes + "/".bytes + mod.bytes + "/".bytes + path.bytes
}

// An original goes back to the very path that it came from, unless an update has removed its folder
// or changed that folder's case.
pub spec fn is_home_of(home: Text, path: Text, survey: Survey) -> Bool {
  is_same_name(home, path)
    and (home == path or (path.has('/') and not survey.folders.has(parent_of(path))))
}

fn homes_for(survey: Survey, superseded: Set<Text>, edit speller: Speller) -> Map<Text, Text> {
  claim every path: Text {
    result.has(path) == (survey.stored.has(path) and not superseded.has(path))
  }

  claim every path, home in result { is_home_of(home, path, survey) }

  var homes = Map<Text, Text>()
  for path in survey.stored {
    if superseded.has(path) { continue }
    homes[path] = if survey.folders.has(parent_of(path)) { path } else { speller.file(path) }
  }

  homes
}

fn links_for(
  winners: Map<Text, Source>,
  library: Str,
  files: Map<Text, List<Text>>,
  homes: Map<Text, Text>,
  edit speller: Speller,
) -> Map<Text, Text> {
  proved require is_by_key(files)
  proved require every path, home in homes { is_same_name(home, path) }
  claim if are_by_key(winners) { are_links_for(result, winners, library) }
  claim every key, spellings in files {
    if winners.has(key) and spellings.size == 1 {
      result.has(homes.get(spellings[0]) else spellings[0])
    }
  }

  spec is_keyed = are_by_key(winners)
  var links = Map<Text, Text>()
  for key, winner in winners {
    invariant not is_keyed or every done, _ in winners {
      _rest.has(done) or any path, _ in links { has_key(path, done) }
    }

    invariant not is_keyed or every path, target in links {
      any done, source in winners {
        not _rest.has(done)
          and has_key(path, done)
          and leads_to(target, library, source.mod, source.path)
      }
    }

    invariant not is_keyed or every path, _ in links {
      every other, _ in links { other == path or not is_same_name(other, path) }
    }

    invariant every done, spellings in files {
      if winners.has(done) and not _rest.has(done) and spellings.size == 1 {
        links.has(homes.get(spellings[0]) else spellings[0])
      }
    }

    path = if files.get(key) is some([original]) {
      homes.get(original) else original
    } else {
      speller.file(winner.in_game())
    }

    prove not is_keyed or has_key(path, key)
    links[path] = "{library}/{winner.in_library()}"
  }

  links
}

// Whether the winner at this key is above or below another file, is in a folder's place, or would
// override more than one of the game's files.
pub spec fn clashes(originals: Originals, winners: Map<Text, Source>, key: Text) -> Bool {
  (any other, _ in winners { is_inside(other, key) })
    or (any file, _ in originals.files { is_inside(file, key) or is_inside(key, file) })
    or (any folder in originals.folders { key_of(folder) == key })
    or (originals.files.get(key) is some(spellings) and spellings.size > 1)
}

fn refuse_clashes(originals: Originals, winners: Map<Text, Source>) {
  proved require is_by_key(originals.files)
  claim fails == any key, _ in winners { clashes(originals, winners, key) }

  var needed = needed_by_game(originals)
  spec by_game = needed
  for key, winner in winners {
    invariant every folder: Text {
      needed.has(folder)
        == (by_game.has(folder)
          or any done, _ in winners { not _rest.has(done) and is_inside(done, folder) })
    }

    invariant every done, _ in winners {
      _rest.has(done) or every file, _ in originals.files { not is_inside(done, file) }
    }

    if folders_above(key).first_where(folder => originals.files.has(folder)) is some(file) {
      fail Clash.file_and_folder(originals.files[file][0], winner.in_library())
    }

    need_folders(edit needed, key, winner.in_library())
  }

  for key, winner in winners {
    if needed.get(key) is some(folder) { fail Clash.file_and_folder(winner.in_library(), folder) }
    if originals.files.get(key) is some([first, second, ..]) { fail Clash.twins(first, second) }
  }
}

// Returns each folder's key, with something of the game's that needs it to be a folder.
fn needed_by_game(originals: Originals) -> Map<Text, Text> {
  claim every key: Text {
    result.has(key)
      == ((any folder in originals.folders { key_of(folder) == key })
        or any file, _ in originals.files { is_inside(file, key) })
  }

  var needed = Map<Text, Text>()
  for folder in originals.folders { needed[key_of(folder)] = folder }
  for key, spellings in originals.files { need_folders(edit needed, key, spellings[0]) }
  needed
}

// Notes that `file` needs the folders above its key, unless something else already does.
fn need_folders(edit needed: Map<Text, Text>, key: Str, file: Str) {
  claim every folder: Text {
    needed.has(folder) == ((old needed).has(folder) or is_inside(key, folder))
  }

  for folder in folders_above(key) {
    if not needed.has(folder) { needed[folder] = file }
  }
}

// Gives each folder one spelling: the game's, or else the one that's on the disk, so that no link
// has to move, or else the first that's asked for. Both maps are by key.
type Speller { chosen: Map<Text, Text>, on_disk: Map<Text, Text> }
  claim every key, folder in @chosen { has_key(folder, key) }
  claim every key, folder in @on_disk { has_key(folder, key) }

fn Speller.new(survey: Survey, originals: Originals) -> Speller {
  // Sorting makes the choice between a game's "Data" and "data" the same in every run.
  var chosen = by_key(originals.folders.keys().sorted())

  // But if one of them already has links that override nothing, those needn't move to the other.
  if chosen.size < originals.folders.size {
    for link, _ in survey.links {
      if originals.files.has(key_of(link)) { continue }
      folder = folders_above(link).first_where(above => originals.folders.has(above)) else continue
      chosen[key_of(folder)] = folder
    }
  }

  Speller { chosen, on_disk: by_key(survey.folders.keys()) }
}

// Of several folders that have one key, the last is kept.
fn by_key(folders: [Text]) -> Map<Text, Text> {
  claim every key, folder in result { has_key(folder, key) }

  Map.of(folders, folder => (key_of(folder), folder))
}

fn Speller.file(edit self, path: Str) -> Text {
  claim is_same_name(result, path)
  claim path.has('/') or result == path

  slash = path.find_last('/') else return path
  (folder, name) = (path[..slash], path[slash + 1..])
  respelled = @folder(folder)
  proof names.respelling_keeps_key(folder, respelled, name)
  "{respelled}/{name}"
}

fn Speller.folder(edit self, path: Str) -> Text {
  claim is_same_name(result, path)

  key = key_of(path)
  if @chosen.get(key) is some(spelling) { return spelling }

  preferred: Text = @on_disk.get(key) else path
  spelling = @file(preferred)
  @chosen[key] = spelling
  spelling
}
