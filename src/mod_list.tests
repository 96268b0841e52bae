fn names_in(list: Str) -> List<Text> { enabled_mods(list).map(mod => mod.name) }

test "enabled mods keep their order" {
  expect names_in("# mine\nSharp Textures\n\n-Old\n + Sky \n") == ["Sharp Textures", "Sky"]
  expect enabled_mods("").is_empty()
}

test "a list from Windows reads the same" {
  expect names_in("\u{feff}+One\r\n-Two\r\nThree\r\n") == ["One", "Three"]
}

test "a plus lets a name start with a sign" {
  expect names_in("+-a\n+#b\n++c") == ["-a", "#b", "+c"]
}

test "a name can't leave the mods folder" {
  name = each("+", "-", ".", "..", "../a", "+/a", "a/b", "a\u{0}")
  expect enabled_mods("ok\n{name}") fails BadLine { number: 2, mistake: :not_a_name }
}

test "a mod has only one rank" {
  expect enabled_mods(each("a\n\na", "a\nb\n-A")) fails BadLine { number: 3, mistake: :repeated }
}

test "a line that starts with a star is ignored" {
  expect names_in("*DLC: Dawn\na\n  *DLC: Dawn\n*\n+*b\n-*c") == ["a", "*b"]
}

test "a skip is for the nearest mod above it, or else for every mod" {
  list = "/skip all\nA\n# note\n*DLC\n\t/skip\t a b/ \n-B\n/skip b\nC"
  expect enabled_mods(list).map(mod => mod.rules.skips)
    == [[Pattern("all"), Pattern("a b")], [Pattern("all")]]
}

test "a rule has to be known and complete, even a disabled mod's" {
  rule = each("/", "/a", "/skip", "/skip  ", "/skipa", "/SKIP a", "/ skip a", "//skip a")
  expect enabled_mods("{each("A", "-A", "")}\n{rule}") fails BadLine {
    number: 2,
    mistake: :unknown_rule,
  }
}

const bad_paths: List<Text> = ["/", "/a", "a//", "a//b", "./a", "a/.", "..", "../", "a/../b", ".//"]

test "a pattern stays in the mod" {
  pattern = each(bad_paths + [".", "./"])
  expect enabled_mods("-A\n/skip {pattern}") fails BadLine { number: 2, mistake: :bad_path }
}
