// Decides which mod wins each path.
import system { FileTime }
import ./names { has_key, is_same_name, key_of }

// A file's size and modification time, which show whether it has been written to.
pub data Stamp { size: Int, seconds: Int, nanos: Int }

pub fn Stamp.new(size: Int, modified: FileTime) -> Stamp {
  Stamp { size, seconds: modified.seconds, nanos: modified.subsecond_nanos }
}

pub type Mod {
  pub readonly name: Text,
  pub readonly files: Map<Text, Text>,    // each path as the mod spells it, by its key
  pub readonly stamps: Map<Text, Stamp>,  // by path
}
  claim every key, path in @files { has_key(path, key) }

// A file of a mod. `path` is below the mod's own folder. Older builds saved no stamp.
pub data Source { mod: Text, path: Text, stamp: Stamp? = none }

pub fn Source.in_library(self) -> Text { "{@mod}/{@path}" }

pub data SuppliedTwice { mod: Text, first: Text, second: Text }

pub SuppliedTwice is Shown {
  fn text(self) -> LogLine {
    "the mod {@mod} has both {@first} and {@second}, which differ only in case"
  }
}

pub fn Mod.new(name: Str, paths: [Text], take stamps: Map<Text, Stamp> = Map()) -> Mod {
  claim fails == any at, path in paths {
    any earlier in paths[..at] { is_same_name(earlier, path) }
  }

  claim if succeeds { result.name == name }
  claim if succeeds {
    every path in paths { result.files.get(key_of(path)) == path }
  }

  claim if succeeds {
    every _, path in result.files { paths.has(path) }
  }

  var files = Map<Text, Text>()
  for at, path in paths {
    invariant every key, earlier in files { has_key(earlier, key) and paths[..at].has(earlier) }

    key = key_of(path)
    if files.get(key) is some(first) { fail SuppliedTwice { mod: name, first, second: path } }
    files[key] = path
  }

  Mod { name, files, stamps }
}

pub spec fn are_by_key(winners: Map<Text, Source>) -> Bool {
  every key, winner in winners { has_key(winner.path, key) }
}

// Returns the winning file for each key. `mods` are the enabled ones, highest rank first.
pub fn winners(mods: [Mod]) -> Map<Text, Source> {
  // A winner is the file of a mod that supplies the path, and no higher mod supplies it.
  claim every key, winner in result {
    any rank in 0..mods.size { wins_at(mods, rank, key, winner) }
  }

  // No path that a mod supplies is left out.
  claim every mod in mods {
    every key, _ in mod.files { result.has(key) }
  }

  claim are_by_key(result)

  var won = Map<Text, Source>()
  for rank, mod in mods {
    for key, path in mod.files {
      invariant every higher in 0..rank {
        every done, _ in mods[higher].files { won.has(done) }
      }

      invariant every done, _ in mod.files { _rest.has(done) or won.has(done) }

      if not won.has(key) {
        won[key] = Source { mod: mod.name, path, stamp: mod.stamps.get(path) }
      }
    }
  }

  won
}

pub spec fn wins_at(mods: [Mod], rank: Int, key: Text, winner: Source) -> Bool {
  0 <= rank < mods.size
    and winner.mod == mods[rank].name
    and mods[rank].files.get(key) == winner.path
    and mods[rank].stamps.get(winner.path) == winner.stamp
    and every higher in 0..rank { not mods[higher].files.has(key) }
}
