// The player's list, which has a mod on each line, highest rank first.
//
//     # A comment
//     *DLC: A line of Mod Organizer's, which is ignored
//     Sharp Textures
//     +Better Sky
//     -A Disabled Mod
import system
import ./names { key_of }

pub table Mistake | message: Str {
  not_a_name      | "expected the name of one folder"
  repeated        | "this mod is already in the list"
}

pub data BadLine { number: Int, mistake: Mistake }

pub BadLine is Shown {
  fn text(self) -> LogLine {
    "line {@number} of the list: {system.unquoted_line(@mistake.message)}"
  }
}

// Returns the names of the enabled mods, highest rank first.
pub fn enabled_mods(list: Str) -> List<Text> {
  var enabled = List<Text>(), seen = Set<Text>()
  for index, raw_line in list.lines() {
    line = raw_line.trim()
    if line.is_empty() or line.starts_with("#") or line.starts_with("*") { continue }

    is_disabled = line.starts_with("-")
    name = if is_disabled or line.starts_with("+") { line[1..].trim() } else { line }
    if not is_one_name(name) { fail BadLine { number: index + 1, mistake: :not_a_name } }
    if seen.has(key_of(name)) { fail BadLine { number: index + 1, mistake: :repeated } }

    seen.add(key_of(name))
    if not is_disabled { enabled.push(name) }
  }

  enabled
}

fn is_one_name(name: Str) -> Bool {
  name is not "" | "." | ".." and not name.has('/') and not name.has(0)
}
