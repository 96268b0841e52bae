// The player's list, which has a mod on each line, highest rank first, and its rules below it.
//
//     # A comment
//     *DLC: A line of Mod Organizer's, which is ignored
//     /skip meta.ini
//     Sharp Textures
//       /skip **/*.psd
//     +Better Sky
//     -A Disabled Mod
import system
import ./names { key_of }
import ./pattern { Pattern }
import ./rules { Rules }

pub table Mistake | message: Str {
  not_a_name      | "expected the name of one folder"
  repeated        | "this mod is already in the list"
  unknown_rule    | "expected /skip PATTERN"
  bad_path        | "a path can't start with /, or have a part that's empty, . or .."
}

pub data BadLine { number: Int, mistake: Mistake }

pub BadLine is Shown {
  fn text(self) -> LogLine {
    "line {@number} of the list: {system.unquoted_line(@mistake.message)}"
  }
}

pub data Listed { name: Text, rules: Rules, is_enabled: Bool }

// Returns the enabled mods, highest rank first.
pub fn enabled_mods(list: Str) -> List<Listed> {
  var mods = List<Listed>(), seen = Set<Text>(), for_all = Rules {}
  for index, raw_line in list.lines() {
    (line, number) = (raw_line.trim(), index + 1)
    if line.is_empty() or line.starts_with("#") or line.starts_with("*") { continue }

    if line.starts_with("/") {
      edit rules = if mods.is_empty() { for_all } else { mods[mods.size - 1].rules }
      rules.skips.push(parse_rule(line) catch mistake { fail BadLine { number, mistake } })
      continue
    }

    is_disabled = line.starts_with("-")
    name = if is_disabled or line.starts_with("+") { line[1..].trim() } else { line }
    if not is_one_name(name) { fail BadLine { number, mistake: :not_a_name } }
    if seen.has(key_of(name)) { fail BadLine { number, mistake: :repeated } }

    seen.add(key_of(name))
    mods.push(Listed { name, rules: for_all, is_enabled: not is_disabled })
  }

  mods.retain(mod => mod.is_enabled)
  mods
}

fn parse_rule(line: Str) -> Pattern {
  word_end = line.find_in(ascii_set(" \t")) else line.size
  match line[..word_end] {
    "/skip" => Pattern(parse_path(line[word_end..]))
    else => fail Mistake.unknown_rule
  }
}

fn parse_path(written: Str) -> Text {
  if written.trim().is_empty() { fail Mistake.unknown_rule }

  // A few private-use characters are spelled differently in a folder's listing.
  path = system.decode_file_name(written.trim().trim_suffix("/"))
  if path.split('/').any(part => part is "" | "." | "..") { fail Mistake.bad_path }
  path
}

fn is_one_name(name: Str) -> Bool {
  name is not "" | "." | ".." and not name.has('/') and not name.has(0)
}
