test "a shortcut is only for its own path, and only until it's forgotten" {
  var shortcuts = Shortcuts.new()
  rest = "d".repeat(each(0..40))
  target = Target { number: 7, table: 3 }
  expect shortcuts.get("") is none
  shortcuts.add("/a{rest}", target)
  expect shortcuts.get("/a{rest}") == target
  expect shortcuts.get("/b{rest}") is none and shortcuts.get("\u{0}/a{rest}") is none
  shortcuts.forget_all()
  expect shortcuts.get("/a{rest}") is none
}

test "with too many shortcuts, the latest is kept and none leads astray" {
  var shortcuts = Shortcuts.new()
  for n in 0..3 * max_shortcuts {
    shortcuts.add("/{n}", Target { number: u32(n), table: 0 })
    expect shortcuts.get("/{n}")?.number == u32(n)
    for earlier in 0..n {
      if shortcuts.get("/{earlier}") is some(target) { expect target.number == earlier }
    }
  }
}
