// Decides when to clean, and which segments.

import /drive { sector_size }
import ./chunk { block_entry_size, digest_size, header_size }
import /core/layout { Layout }
import ./usage { Segment }

// The most that moving on to a new segment wastes: a header, and a gap too small for a block.
fn waste_per_segment(layout: Layout) -> Size {
  header_size + digest_size + block_entry_size + layout.block_size()
}

// The most that copying one segment's live entries takes beyond their own size. That's one move to
// a new segment, and the header and padding of the chunk that the checkpoint ends.
fn copying_overhead(layout: Layout) -> Size {
  waste_per_segment(layout) + header_size + digest_size + sector_size
}

// Returns how many free segments there have to be before a change of this weight is logged. Nothing
// is cleaned in the middle of a change, and the reserve has to be left over.
pub fn free_segments_needed(layout: Layout, weight: Size) -> Size {
  weight.ceil_div(layout.segment_size - waste_per_segment(layout)) + layout.reserve()
}

// Cleaning such a segment always frees more than it takes.
pub fn is_worth_cleaning(layout: Layout, segment: Segment) -> Bool {
  segment.state == :closed and segment.live_bytes + copying_overhead(layout) <= layout.segment_size
}

// Weighs the space that cleaning frees, and how long that's likely to stay free, against the cost
// of reading the segment and writing what's live. Data that's old will probably stay, while a young
// segment is worth leaving for more of it to die. A dead segment costs nothing.
fn benefit_for_cost(layout: Layout, segment: Segment, clock: Size) -> F64 {
  if segment.live_bytes == 0 { return F64.infinity() }
  age = F64(clock - segment.written_at + 1)
  F64(layout.segment_size - segment.live_bytes) * age
    / F64(layout.segment_size + segment.live_bytes)
}

// Returns the segments to clean before the next checkpoint, best first. There are enough to make
// that worth writing, but no more than the free segments can take copies from.
pub fn choose_victims(
  layout: Layout,
  segments: [Segment],
  free_count: Size,
  clock: Size,
) -> List<Size> {
  var victims = List<Size>()
  for number, segment in segments {
    if is_worth_cleaning(layout, segment) { victims.push(number) }
  }

  victims.sort_by(number => -benefit_for_cost(layout, segments[number], clock))
  victims.truncate(max(2, layout.segment_count / 16))

  var room = free_count * layout.segment_size
  for count, number in victims {
    room -= segments[number].live_bytes + copying_overhead(layout)
    if room < 0 { return victims[..count] }
  }

  victims
}
