// Paths below a game's or a mod's folder, such as "Data/sky.dds". The folder itself is "".
import unicode

// The folder, at the top of a game, in which modlayer keeps its own files.
pub const store = ".modlayer"

// Each displaced original is here, under the path that it had in the game.
pub const originals_folder = ".modlayer/originals"

// Superseded files are kept here for good, in a numbered folder for each switch that found some.
pub const superseded_folder = ".modlayer/superseded"

// A link is moved here before it's deleted.
pub const outgoing_folder = ".modlayer/outgoing"

// Paths that differ only in case have the same key. As on Windows, one character only ever matches
// one other, so "ß" isn't "ss".
pub fn key_of(path: Str) -> Text {
  claim has_key(path, result)

  unicode.fold_simple(path)
}

pub spec fn has_key(path: [u8], key: [u8]) -> Bool { unicode.folded(path) == key }

pub spec fn is_same_name(a: [u8], b: [u8]) -> Bool { unicode.folded(a) == unicode.folded(b) }

// Spelling a path's folder in another case doesn't change its key.
pub proof fn respelling_keeps_key(folder: Str, respelled: Str, name: Str) {
  require is_same_name(folder, respelled)
  claim is_same_name(
    folder.bytes + "/".bytes + name.bytes,
    respelled.bytes + "/".bytes + name.bytes,
  )

  // Each key is the folder's key, a slash and the name's key.
  key_splits_at_slash(folder, name)
  key_splits_at_slash(respelled, name)
}

proof fn key_splits_at_slash(folder: Str, name: Str) {
  claim unicode.folded(folder.bytes + "/".bytes + name.bytes)
    == unicode.folded(folder) + "/".bytes + unicode.folded(name)

  utf8_chars_join(folder.bytes + "/".bytes, name)
  utf8_chars_join(folder, "/")
}

pub fn parent_of(path: Str) -> Str { path[..path.find_last('/') else return ""] }

pub fn last_name_of(path: Str) -> Str {
  slash = path.find_last('/') else return path
  path[slash + 1..]
}

pub fn join(folder: Str, name: Str) -> Text {
  if folder.is_empty() { "{name}" } else { "{folder}/{name}" }
}

// Returns a path as far as its first part that's the store's name in any case, if it has one.
pub fn up_to_store(path: Str) -> Text? {
  claim (result is none) == avoids_store(path)

  parts = path.split('/').list()
  depth = try parts.find_where(name => unicode.equals_no_case(name, store))
  parts[..depth + 1].join("/")
}

pub spec fn avoids_store(path: [u8]) -> Bool {
  every name in path.parts('/') { not is_same_name(name, ".modlayer") }
}

// Whether a path leads down from the top at every step, so it's neither absolute nor the top
// itself.
pub spec fn only_descends(path: [u8]) -> Bool {
  every name in path.parts('/') {
    name != "".bytes and name != ".".bytes and name != "..".bytes
  }
}

// Whether `folder`, which isn't the top, leads to `path`.
pub spec fn is_inside(path: Str, folder: Str) -> Bool {
  0 < folder.size < path.size and path[folder.size] == '/' and path.starts_with(folder)
}

// Returns the folders that lead to a path, nearest first, without the top.
pub fn folders_above(path: Str) -> List<Text> {
  claim every folder: Text { result.has(folder) == is_inside(path, folder) }

  var folders = List<Text>(), folder = parent_of(path)
  while not folder.is_empty() {
    invariant folder.is_empty() or is_inside(path, folder)
    invariant every other: Text {
      folders.has(other) == (is_inside(path, other) and other.size > folder.size)
    }

    folders.push(folder)
    folder = parent_of(folder)
  }

  folders
}

// Returns the folders that lead to any of the paths.
pub fn folders_of(paths: [Text]) -> Set<Text> {
  claim every folder: Text {
    result.has(folder) == any path in paths { is_inside(path, folder) }
  }

  var folders = Set<Text>()
  for path in paths { folders.extend(folders_above(path)) }
  folders
}

expect key_of("Data/ÉPÉE.dds") == key_of("data/épée.DDS")
expect key_of("straße") != key_of("strasse")
expect parent_of("a/b/c") == "a/b" and parent_of("a") == ""
expect last_name_of("a/b/c") == "c" and last_name_of("a") == "a"
expect join("", "a") == "a" and join("a", "b") == "a/b"
expect folders_above("a/b/c") == ["a/b", "a"] and folders_above("a").is_empty()
expect up_to_store("a/.ModLayer/b") == "a/.ModLayer" and up_to_store("a.modlayer/b") is none
