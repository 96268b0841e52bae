test "enabled mods keep their order" {
  expect enabled_mods("# mine\nSharp Textures\n\n-Old\n + Sky \n") == ["Sharp Textures", "Sky"]
  expect enabled_mods("").is_empty()
}

test "a list from Windows reads the same" {
  expect enabled_mods("\u{feff}+One\r\n-Two\r\nThree\r\n") == ["One", "Three"]
}

test "a plus lets a name start with a sign" {
  expect enabled_mods("+-a\n+#b\n++c") == ["-a", "#b", "+c"]
}

test "a name can't leave the mods folder" {
  name = each("+", "-", ".", "..", "../a", "/a", "a/b", "a\u{0}")
  expect enabled_mods("ok\n{name}") fails BadLine { number: 2, mistake: :not_a_name }
}

test "a mod has only one rank" {
  expect enabled_mods(each("a\n\na", "a\nb\n-A")) fails BadLine { number: 3, mistake: :repeated }
}

test "a line that starts with a star is ignored" {
  expect enabled_mods("*DLC: Dawn\na\n  *DLC: Dawn\n*\n+*b\n-*c") == ["a", "*b"]
}
