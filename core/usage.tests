test "a segment is freed only once it's closed and all that it holds is dead" {
  var usage = Usage.new(3)
  usage.open(1)
  usage.free_dead()
  expect usage.segments[1].state == :open

  places = List.filled_by(9, _ => usage.add_slot(1, 100, 0))
  for place in places { usage.mark_live(place, proof_only(:inode(1))) }
  usage.close(1)
  for place in places[..8] { usage.mark_dead(place) }
  usage.free_dead()
  expect usage.free_count == 2 and usage.live_bytes == 100
  expect usage.is_live(1, 8) and not usage.is_live(1, 0)

  usage.mark_dead(places[8])
  expect usage.segments[1].state == :closed
  usage.free_dead()
  expect usage.free_count == 3 and usage.segments[1] == Segment {}
}

test "the search for a free segment goes around the end of the disk" {
  var usage = Usage.new(4)
  usage.open(1)
  expect usage.next_free(1) == 2
  usage.open(2)
  usage.open(3)
  expect usage.next_free(2) == 0
  usage.open(0)
  expect usage.next_free(0) is none
}

test "a segment is as young as the youngest thing in it" {
  var usage = Usage.new(1)
  usage.open(0)
  for written_at in [5, 9, 2] { _ = usage.add_slot(0, 20, written_at) }
  expect usage.segments[0].written_at == 9
}

test "a live pair is the same as two slots that are marked live" {
  var usage = Usage.new(1)
  usage.open(0)
  for _ in 0..each(0..18) { _ = usage.add_slot(0, 20, 5) }
  var expected = copy usage
  places = (expected.add_slot(0, 30, 7), expected.add_slot(0, 40, 7))
  for place in [places.0, places.1] { expected.mark_live(place, proof_only(:inode(1))) }
  expect usage.add_live_pair(0, 30, 40, 7, proof_only((:block(1, 0), :inode(1)))) == places
  expect usage.segments == expected.segments and usage.live_bytes == expected.live_bytes
}
