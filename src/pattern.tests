fn covers(pattern: Str, path: Str) -> Bool {
  Pattern(pattern).covers(key_of(path).split('/').list())
}

test "a pattern starts at the top, and covers what's below a folder" {
  expect covers("meta.ini", "Meta.INI") and covers("ÉPÉE", "épée/a/b")
  expect not covers("meta.ini", each("a/meta.ini", "meta.ini2", "meta"))
  expect not covers("a/b", "a")
}

test "a star stays within one name" {
  expect covers("*.txt", each("a.txt", ".txt", "a.txt.txt", "a.txt/b"))
  expect not covers(each("*.txt", "**.txt", "a*txt"), "a/b.txt")
  expect covers("a/**", "a/b/c") and not covers("a/**", "a")
}

test "two stars and a slash stand for any folders, or none" {
  expect covers("**/*.psd", each("a.psd", "a/b/c.PSD"))
  expect covers("a/**/**/b/c", each("a/b/c", "a/b/b/c", "a/x/y/b/c/d"))
  expect not covers(each("a**/c", "***/c"), each("a/b/c", "c", "ac"))
}

test "only stars are special in a pattern" {
  pattern = each("?", "[a]", `{a,b}`, `\a`, `a\`, "!b", `\?`)
  expect covers(pattern, pattern) and not covers(pattern, "a")
  expect covers(`\*`, `\a`)
}

test "many stars don't make a match slow" {
  expect not covers("**/a/".repeat(50) + "b", "a/".repeat(200) + "c")
  expect not covers("*a".repeat(50) + "b", "a".repeat(250))
}

// A plain reading of what README.md says that a pattern matches, a byte at a time.
fn plainly_covers(pattern: [u8], path: [u8], starts_name: Bool = true) -> Bool {
  if pattern.is_empty() { return path.is_empty() or path[0] == '/' }

  if starts_name and pattern.starts_with("**/") {
    return plainly_covers(pattern[3..], path)
      or (path.cut('/').1 is some(below) and plainly_covers(pattern, below))
  }

  if pattern[0] == '*' {
    return plainly_covers(pattern[1..], path, false)
      or (path.first() is some(next) and next != '/' and plainly_covers(pattern, path[1..], false))
  }

  path.first()?.lower_ascii() == pattern[0].lower_ascii()
    and plainly_covers(pattern[1..], path[1..], pattern[0] == '/')
}

// Every path of up to `depth` of these names.
fn paths_of(parts: [Text], depth: Int) -> List<Text> {
  if depth == 0 { return [] }
  parts + paths_of(parts, depth - 1).flat_map(path => parts.map(part => "{path}/{part}"))
}

test "every short pattern agrees with a plain matcher" {
  paths = paths_of(["a", "B", "ab", "aba"], 4)
  for pattern in paths_of(["A", "b", "*", "**", "a*a", "**b"], 4) {
    for path in paths {
      expect covers(pattern, path) == plainly_covers(pattern, path)
    }
  }
}
