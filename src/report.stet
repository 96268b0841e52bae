// The report of who overrides whom.
import unicode
import ./originals { Originals }
import ./ranking { Mod, winners }

const the_game = "(game)"

// A path, and all who supply it, with the winner first.
data Contest { path: Text, suppliers: List<Text> }

pub fn overrides(mods: [Mod], originals: Originals) -> Text {
  if mods.is_empty() { return "No mods are enabled.\n" }

  contests = contests_of(mods, originals)
  contested = contests.filter(contest => contest.suppliers.size > 1)
  ranks = rank_table(mods, contests)
  if contested.is_empty() { return "{ranks}\nNothing is overridden.\n" }

  "{ranks}\n{pair_table(mods, contested)}\n{path_table(contested)}"
}

fn contests_of(mods: [Mod], originals: Originals) -> List<Contest> {
  var contests = Map<Text, Contest>()
  for key, winner in winners(mods) {
    contests[key] = Contest { path: winner.in_game(), suppliers: [winner.mod] }
  }

  for mod in mods {
    for key, _ in mod.files {
      edit suppliers = contests[key].suppliers
      if suppliers[0] != mod.name { suppliers.push(mod.name) }
    }
  }

  for key, _ in originals.files {
    if edit contests.get(key) is some(contest) { contest.suppliers.push(the_game) }
  }

  contests.keys().sorted().map(key => contests[key])
}

fn rank_table(mods: [Mod], contests: [Contest]) -> Text {
  var wins = Map.of(mods, mod => (mod.name, 0))
  for contest in contests { wins.increment(contest.suppliers[0]) }

  var rows: List<List<Text>> = [["Rank", "Mod", "Files", "Wins"]]
  for index, mod in mods {
    rows.push(["{index + 1}", mod.name, "{mod.files.size}", "{wins[mod.name]}"])
  }

  unicode.format_table(rows, [:right, :left, :right, :right])
}

fn pair_table(mods: [Mod], contested: [Contest]) -> Text {
  var beaten = Map.of(mods, mod => (mod.name, Map<Text, Int>()))
  for contest in contested {
    for loser in contest.suppliers[1..] { beaten[contest.suppliers[0]].increment(loser) }
  }

  var rows: List<List<Text>> = [["Winner", "Overrides", "Files"]]
  for winner, losers in beaten {
    for loser, count in losers { rows.push([winner, loser, "{count}"]) }
  }

  unicode.format_table(rows, [:left, :left, :right])
}

fn path_table(contested: [Contest]) -> Text {
  var rows: List<List<Text>> = [["Path", "Winner > overridden"]]
  for contest in contested { rows.push([contest.path, contest.suppliers.join(" > ")]) }
  unicode.format_table(rows, [])
}
