// The steps that turn the game's folder from what it is into what it should be.
import ./layout { Layout }
import ./names { is_inside }
import ./survey { Survey }

// The fields are in the order that their steps are taken.
pub data Plan {
  supersede: List<Text> = [],  // stored originals whose place an update has taken
  unlink: List<Text> = [],
  return_mislaid: List<Text> = [],  // folders that go back whole
  remove_folders: List<Text> = [],  // deepest first
  make_folders: List<Text> = [],    // deepest last
  store: List<Text> = [],
  put_back: Map<Text, Text> = Map(),  // each stored original, with its place in the game
  link: Map<Text, Text> = Map(),      // each new link, with its target
}

pub fn Plan.between(now: Survey, wanted: Layout) -> Plan {
  // Only our own links are removed, and never one that's already right.
  claim every path in result.unlink {
    now.links.has(path) and now.links.get(path) != wanted.links.get(path)
  }

  // No link that's already there is made again.
  claim every path, _ in result.link { now.links.get(path) != wanted.links.get(path) }

  // The game ends up with exactly the links that are wanted.
  claim every path: Text { link_after(now, result, path) == wanted.links.get(path) }

  // A game's file is stored if a link is to take its place, and is otherwise left alone.
  claim every path: Text {
    result.store.has(path) == (now.files.has(path) and wanted.links.has(path))
  }

  // A stored original is superseded only if it has no place.
  claim every path: Text {
    result.supersede.has(path) == (now.stored.has(path) and not wanted.homes.has(path))
  }

  // It goes back unless a link covers it, and nothing else does.
  claim every path, home in wanted.homes {
    wanted.links.has(home) or result.put_back.get(path) == home
  }

  claim every path, home in result.put_back {
    wanted.homes.get(path) == home and not wanted.links.has(home)
  }

  // Just the unwanted folders are removed, and just the missing ones are made.
  claim every folder: Text {
    result.remove_folders.has(folder)
      == (now.folders.has(folder) and not wanted.folders.has(folder))
  }

  claim every folder: Text {
    result.make_folders.has(folder) == (wanted.folders.has(folder) and not now.folders.has(folder))
  }

  // A folder is removed after those in it, or it wouldn't be empty.
  claim is_deepest_first(result.remove_folders)

  var put_back = wanted.homes, link = wanted.links
  put_back.retain((_, home) => not wanted.links.has(home))
  link.retain((path, target) => now.links.get(path) != target)

  Plan {
    supersede: now.stored.filter(path => not wanted.homes.has(path)),
    unlink: now.links.keys().filter(path => now.links.get(path) != wanted.links.get(path)),
    return_mislaid: now.mislaid,
    remove_folders: deepest_first(now.folders.difference(wanted.folders)),
    make_folders: wanted.folders.difference(now.folders).keys().sorted(),
    store: now.files.filter(path => wanted.links.has(path)),
    put_back,
    link,
  }
}

fn deepest_first(folders: Set<Text>) -> List<Text> {
  claim every folder: Text { result.has(folder) == folders.has(folder) }
  claim is_deepest_first(result)

  folders.keys().sorted().reversed()  // A folder sorts before all that's in it.
}

spec fn is_deepest_first(folders: [Text]) -> Bool {
  every at in 0..folders.size {
    every later in at + 1..folders.size { not is_inside(folders[later], folders[at]) }
  }
}

pub spec fn link_after(now: Survey, plan: Plan, path: Text) -> Text? {
  if plan.link.has(path) { return plan.link.get(path) }
  if plan.unlink.has(path) { none } else { now.links.get(path) }
}

pub fn Plan.is_empty(self) -> Bool { self == Plan {} }
