// What the commands print. Names come from downloaded mods, so each is made safe for a terminal.
import printf { replace_control_chars }
import ./switch { Outcome }

pub fn outcome_text(outcome: Outcome) -> Text {
  plan = outcome.plan
  var lines =
    outcome.retired.map(file => "{file.path} was updated. The older file is in {file.kept_at}")
  lines.push(
    "Links: {plan.link.size} made, {plan.unlink.size} removed. "
      + "Originals: {plan.store.size} stored, {plan.put_back.size} put back."
  )
  lines.push(mods_line(outcome.mods))
  printable(lines)
}

fn mods_line(mods: [Text]) -> Text {
  if mods.is_empty() { "No mods are deployed." } else { "Deployed: {mods.join(" > ")}" }
}

fn printable(lines: [Text]) -> Text {
  lines.map(line => "{replace_control_chars(line)}\n").join("")
}
