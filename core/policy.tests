// Has 64 segments of 10,240 bytes, so it cleans four at a time.
fn sample_layout() -> Layout { Layout.plan(1320, 10_240) }

expect sample_layout().segment_count == 64

fn closed(live_bytes: Size, written_at: Size) -> Segment {
  Segment { state: :closed, live_bytes, written_at }
}

fn victims_at_100(segments: [Segment], free_count: Size = 9) -> List<Size> {
  choose_victims(sample_layout(), segments, free_count, 100)
}

test "of two segments of the same age, the emptier goes first" {
  expect victims_at_100([closed(5000, 50), closed(2000, 50)]) == [1, 0]
}

test "an old segment goes before a young one that's emptier, but not before a dead one" {
  expect victims_at_100([closed(2000, 95), closed(7000, 0), closed(0, 100)]) == [2, 1, 0]
}

test "age doesn't outweigh any cost" {
  // Without the cost of copying, the first would score 5,240 * 51 to the second's 9,240 * 26.
  expect victims_at_100([closed(5000, 50), closed(1000, 75)]) == [1, 0]
}

test "free, open and nearly full segments are left alone" {
  expect victims_at_100([Segment {}, Segment { state: :open }, closed(9500, 0)]).is_empty()
}

test "a round takes a few segments, and only as many as there's room to copy" {
  segments = List.filled(10, closed(5000, 0))
  expect victims_at_100(segments).size == 4
  expect victims_at_100(segments, free_count: 2).size == 3
  expect victims_at_100(segments, free_count: 1).size == 1
}
