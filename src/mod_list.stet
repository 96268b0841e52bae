// The player's list, which has a mod on each line, highest rank first, and its rules below it.
//
//     # A comment
//     *DLC: A line of Mod Organizer's, which is ignored
//     /skip meta.ini
//     Sharp Textures
//       /place 00 Core -> Data
//       /skip **/*.psd
//     +Better Sky
//     -A Disabled Mod
import system
import ./names { key_of, only_descends, up_to_store }
import ./pattern { Pattern }
import ./rules { Place, Rules }

pub table Mistake | message: Str {
  not_a_name      | "expected the name of one folder"
  repeated        | "this mod is already in the list"
  unknown_rule    | "expected /skip PATTERN or /place FROM -> TO"
  bad_path        | "a path can't start with /, or have a part that's empty, . or .."
  no_mod          | "a place has to be below its mod"
  reserved        | "the name .modlayer is modlayer's own"
  not_in_mod      | "the mod has no such file or folder to place"
  file_at_top     | "a file needs its whole new path, and can't be placed at ."
  impossible_name | "Linux allows no name that has a NUL or more than 255 bytes"
}

pub data BadLine { number: Int, mistake: Mistake }

pub BadLine is Shown {
  fn text(self) -> LogLine {
    "line {@number} of the list: {system.unquoted_line(@mistake.message)}"
  }
}

pub data Listed { name: Text, rules: Rules, is_enabled: Bool }

// Returns the enabled mods, highest rank first.
pub fn enabled_mods(list: Str) -> List<Listed> {
  var mods = List<Listed>(), seen = Set<Text>(), for_all = Rules {}
  for index, raw_line in list.lines() {
    (line, number) = (raw_line.trim(), index + 1)
    if line.is_empty() or line.starts_with("#") or line.starts_with("*") { continue }

    if line.starts_with("/") {
      edit rules = if mods.is_empty() { for_all } else { mods[mods.size - 1].rules }
      add_rule(edit rules, line, number) catch mistake { fail BadLine { number, mistake } }
      if not for_all.places.is_empty() { fail BadLine { number, mistake: :no_mod } }
      continue
    }

    is_disabled = line.starts_with("-")
    name = if is_disabled or line.starts_with("+") { line[1..].trim() } else { line }
    if not is_one_name(name) { fail BadLine { number, mistake: :not_a_name } }
    if seen.has(key_of(name)) { fail BadLine { number, mistake: :repeated } }

    seen.add(key_of(name))
    mods.push(Listed { name, rules: for_all, is_enabled: not is_disabled })
  }

  mods.retain(mod => mod.is_enabled)
  mods
}

fn add_rule(edit rules: Rules, line: Str, number: Int) {
  word_end = line.find_in(ascii_set(" \t")) else line.size
  match line[..word_end] {
    "/skip" => rules.skips.push(Pattern(parse_path(line[word_end..])))
    "/place" => rules.places.push(parse_place(line[word_end..], number))
    else => fail Mistake.unknown_rule
  }
}

fn parse_place(written: Str, line: Int) -> Place {
  (left, some(right)) = written.cut_text(" -> ") else fail Mistake.unknown_rule
  (from, to) = (parse_path_or_top(left), parse_path_or_top(right))
  if up_to_store(to) is not none { fail Mistake.reserved }
  Place(line, from, to)
}

fn parse_path_or_top(written: Str) -> Text {
  if written.trim() is "." | "./" { "" } else { parse_path(written) }
}

fn parse_path(written: Str) -> Text {
  claim if succeeds { only_descends(result) }

  if written.trim().is_empty() { fail Mistake.unknown_rule }

  // A few private-use characters are spelled differently in a folder's listing.
  path = system.decode_file_name(written.trim().trim_suffix("/"))
  if path.split('/').any(part => part is "" | "." | "..") { fail Mistake.bad_path }
  path
}

fn is_one_name(name: Str) -> Bool {
  name is not "" | "." | ".." and not name.has('/') and not name.has(0)
}
