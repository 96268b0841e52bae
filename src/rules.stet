// What the list's rules do with a mod's files.
import ./names { avoids_store, is_inside, is_same_name, join, key_of, only_descends }
import ./pattern { Pattern }

pub data Rules { skips: List<Pattern> = [], places: List<Place> = [] }

// `from` is a key, and `to` is spelled as in the list. Either is "" for the top.
pub type Place { pub readonly line: Int, pub readonly from: Text, pub readonly to: Text }
  claim is_safe_to(@to)

pub spec fn is_safe_to(to: Str) -> Bool {
  to.is_empty() or (only_descends(to) and avoids_store(to))
}

pub fn Place.new(line: Int, from: Str, to: Str) -> Place {
  proved require is_safe_to(to)

  Place { line, from: key_of(from), to }
}

// A file's path in its mod, the position of the place that takes it, and its path in the game.
pub data Landing { path: Text, place: Int, in_game: Text }

// Says where each of a mod's files lands, unless it's left out. Earlier places' files come first.
pub fn Rules.arrange(self, paths: [Text]) -> List<Landing> {
  // A file lands where its place takes it, unless an earlier place brings a file to that name.
  claim every landing: Landing {
    result.has(landing)
      == (@offers(paths, landing)
        and not any other: Landing { @offers(paths, other) and beats(other, landing) })
  }

  // Nothing lands that's skipped, or that no place covers.
  claim every landing in result { paths.has(landing.path) and not @excludes(landing.path) }

  // No rule takes a file out of the game or into a store. library.stet refuses one at the top.
  claim every landing in result { is_safe_move(landing.path, landing.in_game) }

  landings = paths.filter_map(path => @landing_of(path))
  if @places.size <= 1 { landings } else { unbeaten(landings).sorted_by(landing => landing.place) }
}

spec fn Rules.offers(self, paths: [Text], landing: Landing) -> Bool {
  any path in paths { @landing_of(path) == landing }
}

spec fn is_safe_move(path: Str, in_game: Str) -> Bool {
  in_game.is_empty()
    or ((if only_descends(path) { only_descends(in_game) })
      and (if avoids_store(path) { avoids_store(in_game) }))
}

spec fn beats(winner: Landing, loser: Landing) -> Bool {
  winner.place < loser.place and is_same_name(winner.in_game, loser.in_game)
}

spec fn Rules.excludes(self, path: Str) -> Bool {
  @is_skipped(path) or (@places.size > 0 and every place in @places { not is_covered(path, place) })
}

spec fn is_covered(path: Str, place: Place) -> Bool {
  place.from == "" or place.from == key_of(path) or is_inside(key_of(path), place.from)
}

// Where a file would land if the mod had no other.
fn Rules.landing_of(self, path: Str) -> Landing? {
  claim (result is none) == @excludes(path)

  // The first place that covers a file takes it. With no places, it lands at its own path.
  claim if result is some(landing) {
    landing.path == path
      and if @places.is_empty() {
        landing.place == 0 and landing.in_game == path
      } else {
        0 <= landing.place < @places.size
          and is_covered(path, @places[landing.place])
          and landing.in_game == @places[landing.place].destination(path)
          and every earlier in @places[..landing.place] { not is_covered(path, earlier) }
      }
  }

  if @is_skipped(path) { return none }
  if @places.is_empty() { return Landing { path, place: 0, in_game: path } }

  key = key_of(path)
  first = try @places.find_where(place => place.covers(key))
  Landing { path, place: first, in_game: @places[first].destination(path) }
}

// Drops each file whose name an earlier place has taken. Twins in one place both stay.
fn unbeaten(landings: [Landing]) -> List<Landing> {
  claim every landing: Landing {
    result.has(landing)
      == (landings.has(landing) and not any other in landings { beats(other, landing) })
  }

  var earliest = Map<Text, Int>()
  for at, landing in landings {
    invariant every done in landings[..at] {
      earliest.get(key_of(done.in_game)) is some(place) and place <= done.place
    }

    invariant every name, place in earliest {
      any done in landings[..at] { key_of(done.in_game) == name and done.place == place }
    }

    key = key_of(landing.in_game)
    earliest[key] = min(landing.place, earliest.get(key) else landing.place)
  }

  landings.filter(landing => earliest.get(key_of(landing.in_game)) == landing.place)
}

fn Place.covers(self, key: Str) -> Bool { is_at_or_below(key, @from) }

fn is_at_or_below(key: Str, top: Str) -> Bool {
  top.is_empty() or (key.starts_with(top) and (key.size == top.size or key[top.size] == '/'))
}

// FROM is cut off by counting names, since in another case it may have more or fewer bytes.
fn Place.destination(self, path: Str) -> Text {
  claim is_safe_move(path, result)

  var rest = path
  if not @from.is_empty() {
    for _ in @from.split('/') {
      invariant every name in rest.bytes.parts('/') { path.bytes.parts('/').has(name) }

      (first, some(below)) = rest.cut('/') else return @to
      proof parts_join(first, '/', below)
      rest = below
    }
  }

  proof parts_join(@to, '/', rest)
  join(@to, rest)
}

fn Rules.is_skipped(self, path: Str) -> Bool {
  if @skips.is_empty() { return false }

  key = key_of(path)
  keys = key.split('/').list()
  @skips.any(pattern => pattern.covers(keys))
}

// Whether a folder is covered by a place, if there are any, and isn't wholly skipped.
pub fn Rules.keeps_folder(self, folder: Str) -> Bool {
  // Only a pattern that matches every name matches an empty one.
  @landing_of("{folder}/") is not none
}

// Whether a folder could hold a FROM, or a file that reaches the game.
pub fn Rules.needs_listing(self, folder: Str) -> Bool {
  key = key_of(folder)
  @keeps_folder(folder)
    or @places.any(place => place.from != key and is_at_or_below(place.from, key))
}
