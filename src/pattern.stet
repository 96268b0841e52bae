// The pattern of a skip, such as "**/*.psd". `*` stands for any characters within one name, and
// `**/` for any number of folders.
import glob
import ./names { key_of }

// A run is the names between one `**/` and the next, each as a wildcard for a name's key.
pub type Pattern { first_run: List<Text>, later_runs: List<List<Text>> }

pub fn Pattern.new(written: Str) -> Pattern {
  // These two are special to glob, but not in a skip.
  escaped = key_of(written).replace(`\`, `\\`).replace("?", `\?`)
  parts = escaped.split('/').list()
  var runs: List<List<Text>> = [[]]
  for at, part in parts {
    if part == "**" and at < parts.size - 1 {
      runs.push([])
    } else {
      runs[runs.size - 1].push(part)
    }
  }

  first_run = runs.remove(0)
  Pattern { first_run, later_runs: runs }
}

// Whether it matches a path, or a folder above it. `keys` has the key of each name in the path.
pub fn Pattern.covers(self, keys: [Str]) -> Bool {
  if not starts_with_run(keys, @first_run) { return false }

  // Taking each run's earliest match leaves the most for the others, so none is tried again.
  var rest = keys[@first_run.size..]
  for run in @later_runs {
    while not starts_with_run(rest, run) {
      if rest.is_empty() { return false }
      rest = rest[1..]
    }

    rest = rest[run.size..]
  }

  true
}

fn starts_with_run(keys: [Str], run: [Text]) -> Bool {
  if keys.size < run.size { return false }

  for at, wildcard in run {
    if not glob.matches_wildcard(wildcard, keys[at]) { return false }
  }

  true
}
