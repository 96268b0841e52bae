// Decides which mod wins each path.
import system { FileTime }
import ./names { has_key, is_same_name, key_of }

// A file's size and modification time, which show whether it has been written to.
pub data Stamp { size: Int, seconds: Int, nanos: Int }

pub fn Stamp.new(size: Int, modified: FileTime) -> Stamp {
  Stamp { size, seconds: modified.seconds, nanos: modified.subsecond_nanos }
}

// `files` has those that aren't left out, each by the key of the path that it lands at.
pub type Mod { pub readonly name: Text, pub readonly files: Map<Text, Source> }
  claim every key, file in @files { file.mod == @name and has_key(file.in_game(), key) }

// A file of a mod.
pub data Source {
  mod: Text,
  path: Text,               // below the mod's own folder
  stamp: Stamp? = none,     // older builds saved none
  placed_at: Text? = none,  // below the game's folder, if a rule gave it another path there
}

pub fn Source.in_game(self) -> Str { @placed_at else @path }

pub fn Source.in_library(self) -> Text { "{@mod}/{@path}" }

pub data SuppliedTwice { mod: Text, first: Text, second: Text }

pub SuppliedTwice is Shown {
  fn text(self) -> LogLine {
    "the mod {@mod} has both {@first} and {@second}, which differ only in case"
  }
}

pub fn Mod.new(name: Str, sources: [Source]) -> Mod {
  proved require every source in sources { source.mod == name }
  claim fails == any at, source in sources {
    any earlier in sources[..at] { is_same_name(earlier.in_game(), source.in_game()) }
  }

  claim if succeeds { result.name == name }
  claim if succeeds {
    every source in sources { result.files.get(key_of(source.in_game())) == source }
  }

  claim if succeeds {
    every _, file in result.files { sources.has(file) }
  }

  var files = Map<Text, Source>()
  for at, source in sources {
    invariant every key, earlier in files {
      has_key(earlier.in_game(), key) and sources[..at].has(earlier)
    }

    key = key_of(source.in_game())
    if files.get(key) is some(first) {
      fail SuppliedTwice { mod: name, first: first.path, second: source.path }
    }

    files[key] = source
  }

  Mod { name, files }
}

pub spec fn is_in_any(mods: [Mod], file: Source) -> Bool {
  any mod in mods {
    any _, own in mod.files { own == file }
  }
}

pub spec fn are_by_key(winners: Map<Text, Source>) -> Bool {
  every key, winner in winners { has_key(winner.in_game(), key) }
}

// Returns the winning file for each key. `mods` are the enabled ones, highest rank first.
pub fn winners(mods: [Mod]) -> Map<Text, Source> {
  // A winner is the file of a mod that supplies the path, and no higher mod supplies it.
  claim every key, winner in result {
    any rank in 0..mods.size { wins_at(mods, rank, key, winner) }
  }

  // No path that a mod supplies is left out.
  claim every mod in mods {
    every key, _ in mod.files { result.has(key) }
  }

  claim are_by_key(result)

  var won = Map<Text, Source>()
  for rank, mod in mods {
    for key, file in mod.files {
      invariant every higher in 0..rank {
        every done, _ in mods[higher].files { won.has(done) }
      }

      invariant every done, _ in mod.files { _rest.has(done) or won.has(done) }

      if not won.has(key) { won[key] = file }
    }
  }

  won
}

pub spec fn wins_at(mods: [Mod], rank: Int, key: Text, winner: Source) -> Bool {
  0 <= rank < mods.size
    and winner.mod == mods[rank].name
    and mods[rank].files.get(key) == winner
    and every higher in 0..rank { not mods[higher].files.has(key) }
}

// Returns the files that lose their path to another mod's, highest rank first.
pub fn overridden(mods: [Mod], won: Map<Text, Source>) -> List<Source> {
  claim every file in result { is_in_any(mods, file) }
  claim every mod in mods {
    every key, file in mod.files { won.get(key) == file or result.has(file) }
  }

  var losers = List<Source>()
  for mod in mods {
    for key, file in mod.files {
      invariant every loser in losers { is_in_any(mods, loser) }

      invariant every done, own in mod.files {
        _rest.has(done) or won.get(done) == own or losers.has(own)
      }

      if won.get(key) != file { losers.push(file) }
    }
  }

  losers
}
