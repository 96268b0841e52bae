fn names_in(list: Str) -> List<Text> { enabled_mods(list).map(mod => mod.name) }

test "enabled mods keep their order" {
  expect names_in("# mine\nSharp Textures\n\n-Old\n + Sky \n") == ["Sharp Textures", "Sky"]
  expect enabled_mods("").is_empty()
}

test "a list from Windows reads the same" {
  expect names_in("\u{feff}+One\r\n-Two\r\nThree\r\n") == ["One", "Three"]
}

test "a plus lets a name start with a sign" {
  expect names_in("+-a\n+#b\n++c") == ["-a", "#b", "+c"]
}

test "a name can't leave the mods folder" {
  name = each("+", "-", ".", "..", "../a", "+/a", "a/b", "a\u{0}")
  expect enabled_mods("ok\n{name}") fails BadLine { number: 2, mistake: :not_a_name }
}

test "a mod has only one rank" {
  expect enabled_mods(each("a\n\na", "a\nb\n-A")) fails BadLine { number: 3, mistake: :repeated }
}

test "a line that starts with a star is ignored" {
  expect names_in("*DLC: Dawn\na\n  *DLC: Dawn\n*\n+*b\n-*c") == ["a", "*b"]
}

test "a skip is for the nearest mod above it, or else for every mod" {
  list = "/skip all\nA\n# note\n*DLC\n\t/skip\t a b/ \n-B\n/skip b\nC"
  expect enabled_mods(list).map(mod => mod.rules.skips)
    == [[Pattern("all"), Pattern("a b")], [Pattern("all")]]
}

test "a rule has to be known and complete, even a disabled mod's" {
  rule = each("/", "/a", "/skip", "/skip  ", "/skipa", "/SKIP a", "/ skip a", "//skip a")
  expect enabled_mods("{each("A", "-A", "")}\n{rule}") fails BadLine {
    number: 2,
    mistake: :unknown_rule,
  }
}

const bad_paths: List<Text> = ["/", "/a", "a//", "a//b", "./a", "a/.", "..", "../", "a/../b", ".//"]

test "a pattern stays in the mod" {
  pattern = each(bad_paths + [".", "./"])
  expect enabled_mods("-A\n/skip {pattern}") fails BadLine { number: 2, mistake: :bad_path }
}

test "a place splits at its first arrow" {
  (written, from, to) = each(
    ("10 Dark -> Data", "10 dark", "Data"),
    ("  a/B/   ->   C/d/ ", "a/b", "C/d"),
    (". -> ./", "", ""),
    ("a->b -> c -> *", "a->b", "c -> *"),
    (".modlayer -> a.modlayer/.modlayer2", ".modlayer", "a.modlayer/.modlayer2"),
  )
  places = enabled_mods("A\n/place {written}")[0].rules.places
  expect places == [Place(2, from, to)]
}

test "a place needs both of its paths" {
  rest = each("", " a", " a ->", " a -> ", " -> b", "  -> b", " a->b", " -> a -> b", "a -> b")
  expect enabled_mods("-A\n/place{rest}") fails BadLine { number: 2, mistake: :unknown_rule }
}

test "a place needs a mod" {
  expect enabled_mods("*DLC\n/place a -> b\nA") fails BadLine { number: 2, mistake: :no_mod }
}

test "a place stays in the mod and the game" {
  path = each(bad_paths)
  rule = each("/place {path} -> a", "/place a -> {path}")
  expect enabled_mods("-A\n{rule}") fails BadLine { number: 2, mistake: :bad_path }
}

test "a place stays out of any store" {
  to = each(".modlayer", ".ModLayer/originals", "a/.MODLAYER/", "a/.modlayer/b")
  expect enabled_mods("-A\n/place a -> {to}") fails BadLine { number: 2, mistake: :reserved }
}
