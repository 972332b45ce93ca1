type Name = Text where it.size <= max_name_size

test "a stored name reads back, and matches only itself" (name: Name, other: Name) {
  var names = Names.new()
  stored = names.add(Key.of(name), name)
  expect names.text(stored) == name and stored.size() == name.size
  expect stored.hash() == Key.of(name).hash() and names.matches(stored, Key.of(name), name)
  expect names.matches(stored, Key.of(other), other) == (name == other)
  expect names.are_same(stored, names.add(Key.of(other), other)) == (name == other)
  expect names.is_before(stored, names.add(Key.of(other), other)) == (name < other)
}

test "a name isn't taken for one with a zero byte before it" {
  var names = Names.new()
  name = "n".repeat(each(0..20))
  padded = "\u{0}{name}"
  expect not names.matches(names.add(Key.of(name), name), Key.of(padded), padded)
}

test "long names with one hash are told apart" {
  var names = Names.new()
  key = Key.of("a long name for a loaf")
  expect not names.matches(names.add(key, "a long name for a loaf"), key, "a long name for a roll")
}

test "a short last name is found wherever the slash is" {
  name = each("n", "¯", "\u{0}", ".").repeat(each(0..18))
  path = "{each("", "/", "a/", "/a/b//", "/a directory with a long name/")}{name}"
  expect Key.after_last_slash(path) == if name.size <= 15 { Key.of(name) } else { none }
}

test "names are ordered by their bytes, wherever they differ" {
  var names = Names.new()
  same = "n".repeat(each(0..18))
  first = "{same}a{each("", "z", "zzzzzzzzz")}"
  second = "{same}é{each("", "aaaaaaaa")}"
  (a, b) = (names.add(Key.of(first), first), names.add(Key.of(second), second))
  expect names.is_before(a, b) and not names.is_before(b, a)
}
