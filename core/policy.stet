// Decides when to clean, and which segments.

import ./chunk { block_entry_size, frame_size, removal_entry_size }
import ./layout { Layout }
import ./log { flush_overhead }
import ./usage { Segment, Usage }

// The most that moving on to a new segment wastes: a chunk's frame, and a gap too small for a
// block.
pub fn waste_per_segment(layout: Layout) -> Size {
  frame_size + block_entry_size + layout.block_size()
}

// The most that copying one segment's live entries takes beyond their own size. That's one move to
// a new segment, and the frame and padding of the chunk that the checkpoint ends.
fn copying_overhead(layout: Layout) -> Size { waste_per_segment(layout) + flush_overhead }

// The most that cleaning a segment takes.
pub spec fn copying_cost(layout: Layout, segment: Segment) -> Int {
  segment.live_bytes + copying_overhead(layout)
}

// Says that entries of this weight can be logged without touching the reserve, however they're cut
// up. `room` is what's left of the open segment.
pub spec fn can_log(layout: Layout, free_count: Int, room: Int, weight: Int) -> Bool {
  spare = free_count - layout.reserve()
  largest_entry = block_entry_size + layout.block_size()
  in_each = layout.segment_size - waste_per_segment(layout)
  spare >= 0 and (weight <= room or weight <= spare * in_each + max(0, room - largest_entry))
}

// Returns how many free segments there have to be before a change of this weight is logged. Nothing
// is cleaned in the middle of a change, and the reserve has to be left over.
pub fn free_segments_needed(layout: Layout, weight: Size) -> Size {
  claim every free_count: Size {
    if free_count >= result { can_log(layout, free_count, 0, weight) }
  }

  weight.ceil_div(layout.segment_size - waste_per_segment(layout)) + layout.reserve()
}

// Cleaning such a segment always frees more than it takes.
pub fn is_worth_cleaning(layout: Layout, segment: Segment) -> Bool {
  claim if result {
    segment.state == :closed and segment.live_bytes < layout.segment_size
  }

  segment.state == :closed and segment.live_bytes + copying_overhead(layout) <= layout.segment_size
}

// Weighs the space that cleaning frees, and how long that's likely to stay free, against the cost
// of reading the segment and writing what's live. Data that's old will probably stay, while a young
// segment is worth leaving for more of it to die. A dead segment costs nothing.
fn benefit_for_cost(layout: Layout, segment: Segment, clock: Size) -> F64 {
  if segment.live_bytes == 0 { return F64.infinity() }
  age = F64(clock - segment.written_at + 1)
  F64(layout.segment_size - segment.live_bytes) * age
    / F64(layout.segment_size + segment.live_bytes)
}

// Returns the segments to clean before the next checkpoint, best first. There are enough to make
// that worth writing, but no more than the free segments can take copies from.
pub fn choose_victims(
  layout: Layout,
  segments: [Segment],
  free_count: Size,
  clock: Size,
) -> List<Size> {
  claim every number in result {
    number < segments.size and is_worth_cleaning(layout, segments[number])
  }

  claim if free_count > 0 and segments.any(segment => is_worth_cleaning(layout, segment)) {
    result.size > 0
  }

  claim result.sum(number => copying_cost(layout, segments[number]))
    <= free_count * layout.segment_size

  var victims = List<Size>()
  for number, segment in segments {
    if is_worth_cleaning(layout, segment) { victims.push(number) }
  }

  victims.sort_by(number => -benefit_for_cost(layout, segments[number], clock))
  victims.truncate(max(2, layout.segment_count / 16))

  var room = free_count * layout.segment_size
  for count, number in victims {
    invariant room + victims[..count].sum(other => copying_cost(layout, segments[other]))
      == free_count * layout.segment_size

    room -= segments[number].live_bytes + copying_overhead(layout)
    if room < 0 { return victims[..count] }
  }

  victims
}

// The disk can't jam. While a change that fits the capacity is short of free segments, there's one
// that's worth cleaning. So there is for a removal, which doesn't have to fit.
pub proof fn some_segment_is_worth_cleaning(layout: Layout, usage: Usage, weight: Size) {
  require usage.segments.size == layout.segment_count
  require usage.segments.count(segment => segment.state == :open) == 2
  require usage.live_bytes + weight <= layout.capacity()
    or (weight == removal_entry_size and usage.live_bytes <= layout.capacity())
  require usage.free_count < free_segments_needed(layout, weight)
  claim usage.segments.any(segment => is_worth_cleaning(layout, segment))

  // Otherwise each closed segment would hold more than its share, and together they'd hold too
  // much.
  share = layout.share_per_segment()
  if not usage.segments.any(segment => is_worth_cleaning(layout, segment)) {
    prove share + copying_overhead(layout) <= layout.segment_size
    closed_hold_at_least(usage.segments, share + 1)

    // All but the free and the two open segments are closed.
    prove usage.live_bytes >= (layout.segment_count - usage.free_count - 2) * (share + 1)
    opened = free_segments_needed(layout, weight) - layout.reserve()
    prove (opened - 1) * share <= weight
  }
}

proof fn closed_hold_at_least(segments: [Segment], least: Int) {
  require every segment in segments {
    if segment.state == :closed { segment.live_bytes >= least }
  }

  spec others = segments.count(segment => segment.state == :free)
    + segments.count(segment => segment.state == :open)

  claim segments.sum(segment => segment.live_bytes) >= (segments.size - others) * least

  if segments.size > 0 { closed_hold_at_least(segments[..segments.size - 1], least) }
}
