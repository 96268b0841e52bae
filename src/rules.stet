// What the list's rules do with a mod's files.
import ./names { join, key_of }
import ./pattern { Pattern }

pub data Rules { skips: List<Pattern> = [], places: List<Place> = [] }

// `from` is a key, and `to` is spelled as in the list. Either is "" for the top.
pub data Place { line: Int, from: Text, to: Text }

// A file's path in its mod, the position of the place that takes it, and its path in the game.
pub data Landing { path: Text, place: Int, in_game: Text }

// Says where each of a mod's files lands, unless it's left out. Earlier places' files come first.
pub fn Rules.arrange(self, paths: [Text]) -> List<Landing> {
  landings = paths.filter_map(path => @landing_of(path))
  if @places.size <= 1 { landings } else { unbeaten(landings).sorted_by(landing => landing.place) }
}

// Where a file would land if the mod had no other.
fn Rules.landing_of(self, path: Str) -> Landing? {
  if @is_skipped(path) { return none }
  if @places.is_empty() { return Landing { path, place: 0, in_game: path } }

  key = key_of(path)
  first = try @places.find_where(place => place.covers(key))
  Landing { path, place: first, in_game: @places[first].destination(path) }
}

// Drops each file whose name an earlier place has taken. Twins in one place both stay.
fn unbeaten(landings: [Landing]) -> List<Landing> {
  var earliest = Map<Text, Int>()
  for landing in landings {
    key = key_of(landing.in_game)
    earliest[key] = min(landing.place, earliest.get(key) else landing.place)
  }

  landings.filter(landing => earliest.get(key_of(landing.in_game)) == landing.place)
}

fn Place.covers(self, key: Str) -> Bool { is_at_or_below(key, @from) }

fn is_at_or_below(key: Str, top: Str) -> Bool {
  top.is_empty() or (key.starts_with(top) and (key.size == top.size or key[top.size] == '/'))
}

// FROM is cut off by counting names, since in another case it may have more or fewer bytes.
fn Place.destination(self, path: Str) -> Text {
  var rest = path
  if not @from.is_empty() {
    for _ in @from.split('/') { rest = rest.cut('/').1 else return @to }
  }

  join(@to, rest)
}

fn Rules.is_skipped(self, path: Str) -> Bool {
  if @skips.is_empty() { return false }

  key = key_of(path)
  keys = key.split('/').list()
  @skips.any(pattern => pattern.covers(keys))
}

// Whether a folder is covered by a place, if there are any, and isn't wholly skipped.
pub fn Rules.keeps_folder(self, folder: Str) -> Bool {
  // Only a pattern that matches every name matches an empty one.
  @landing_of("{folder}/") is not none
}

// Whether a folder could hold a FROM, or a file that reaches the game.
pub fn Rules.needs_listing(self, folder: Str) -> Bool {
  key = key_of(folder)
  @keeps_folder(folder)
    or @places.any(place => place.from != key and is_at_or_below(place.from, key))
}
