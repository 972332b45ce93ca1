test "a fixed-size copy takes every byte, whatever the size" {
  size = each(0..300)
  source = List.filled_by(size + each(0, 300), i => u8(1 + i % 251))
  var exact = List.filled(size, u8(0)), roomy = List.filled(size + each(0, 300), u8(0))
  copy_short(edit exact, source[..size])
  copy_at_least(edit roomy, source, size)
  expect exact == source[..size] and roomy[..size] == source[..size]
}
