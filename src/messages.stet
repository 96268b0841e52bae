// What the commands print. Names come from downloaded mods, so each is made safe for a terminal.
import printf { replace_control_chars }
import ./changes { Changes }
import ./plan { Plan }
import ./record { Record }
import ./switch { Outcome }

pub fn outcome_text(outcome: Outcome) -> Text {
  plan = outcome.plan
  var lines =
    outcome.superseded.map(file => "{file.path} was updated. The older file is in {file.kept_at}")
  lines.push(
    "Links: {plan.link.size} made, {plan.unlink.size} removed. "
      + "Originals: {plan.store.size} stored, {plan.put_back.size + plan.return_mislaid.size} put back."
  )
  lines.push(mods_line(outcome.mods))
  changes_text(outcome.changes) + printable(lines)
}

pub fn plan_text(plan: Plan) -> Text {
  if plan.is_empty() { "Nothing needs to change.\n" } else { printable(step_lines(plan)) }
}

// `repairs` are the steps from the game as it is to the record's goal.
pub fn status_text(record: Record, repairs: Plan) -> Text {
  mods = record.goal.mods
  var lines = List<Text>()
  if record.is_finished {
    lines.push(mods_line(mods))
    if not repairs.is_empty() {
      lines.push("The game has changed since. Deploying again would:")
    }
  } else {
    goal: Text = if mods.is_empty() { "the original game" } else { mods.join(" > ") }
    lines.push("A switch to {goal} is half made. Run recover to finish it.")
  }

  printable(lines + step_lines(repairs).map(line => "  {line}"))
}

pub fn changes_text(changes: Changes) -> Text {
  printable(changed_lines(changes.changed) + missing_lines(changes.missing))
}

fn missing_lines(paths: [Text]) -> List<Text> {
  in_printed_order(paths).map(path => "{path} is missing. Deploy again.")
}

fn changed_lines(paths: [Text]) -> List<Text> {
  if paths.is_empty() { return [] }

  var lines = in_printed_order(paths).map(path => "{path} has changed since it was deployed.")
  lines.push(
    "If a game update did that, verify the game's files with no mods deployed, "
      + "and reinstall the mod."
  )
  lines
}

fn in_printed_order(paths: [Text]) -> List<Text> {
  paths.map(path => replace_control_chars(path)).sorted()
}

fn step_lines(plan: Plan) -> List<Text> {
  plan.supersede.map(path => "set aside the older original of {path}")
    + plan.unlink.map(path => "unlink {path}")
    + plan.return_mislaid.map(path => "put back {path}/")
    + plan.remove_folders.map(path => "remove {path}/")
    + plan.make_folders.map(path => "make {path}/")
    + plan.store.map(path => "store {path}")
    + plan.put_back.map((_, home) => "put back {home}")
    + plan.link.map((path, target) => "link {path} -> {target}")
}

fn mods_line(mods: [Text]) -> Text {
  if mods.is_empty() { "No mods are deployed." } else { "Deployed: {mods.join(" > ")}" }
}

fn printable(lines: [Text]) -> Text {
  lines.map(line => "{replace_control_chars(line)}\n").join("")
}
