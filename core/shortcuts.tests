test "a shortcut is only for its own path, and only until it's forgotten" {
  var shortcuts = Shortcuts.new()
  rest = "d".repeat(each(0..40))
  target = Target { number: 7, table: 3 }
  expect shortcuts.get("") is none
  shortcuts.put("/a{rest}", target)
  expect shortcuts.get("/a{rest}") == target
  expect shortcuts.get("/b{rest}") is none and shortcuts.get("\u{0}/a{rest}") is none
  shortcuts.forget_all()
  expect shortcuts.get("/a{rest}") is none
}
