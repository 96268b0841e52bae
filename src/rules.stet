// What the list's rules do with a mod's files.
import ./names { key_of }
import ./pattern { Pattern }

pub data Rules { skips: List<Pattern> = [] }

pub fn Rules.is_skipped(self, path: Str) -> Bool {
  if @skips.is_empty() { return false }

  key = key_of(path)
  keys = key.split('/').list()
  @skips.any(pattern => pattern.covers(keys))
}

// Whether a file in this folder, or further down, could reach the game.
pub fn Rules.may_keep_below(self, folder: Str) -> Bool {
  // Only a pattern that matches every name matches an empty one.
  not @is_skipped("{folder}/")
}
