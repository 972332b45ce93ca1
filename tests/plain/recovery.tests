// Mounting: rebuilds what's kept in memory from the last good checkpoint and the log after it.

import /drive { Drive, sector_size }
import ./checkpoint { Checkpoint }
import ./chunk { Block, Header }
import /core/error { Error }
import /core/layout { Layout }
import ./log { Extent, Log }
import ./tree { Tree }
import ./usage { Usage, has_slot }
import ./volume { Volume }

pub fn recover(layout: Layout) -> Volume {
  var volume = restore(layout, checkpoint.load(layout))
  roll_forward(edit volume)
  if has_a_later_sync(volume.log) { fail Error.damaged("a synced change can't be read") }

  // New chunks will link to this checkpoint. Without it, one of them could turn out the same as a
  // chunk that was torn, and bring the discarded ones after that back into the log.
  checkpoint.save(edit volume)
  volume
}

// Reads the summaries of the checkpoint's segments, and builds the tree from their live entries.
fn restore(layout: Layout, saved: Checkpoint) -> Volume {
  var usage = Usage.new(layout.segment_count), tree = Tree.new(), blocks = List<(Block, Extent)>()
  for number, record in saved.segments {
    segment = record else continue
    bytes = log.read_segment(layout, number, segment.end)
    slots = log.slots_in(bytes)
    if slots.size != segment.slot_count { fail Error.damaged("a segment isn't the checkpoint's") }

    usage.open(number)
    for slot, (entry, offset) in slots {
      place = usage.add_slot(number, entry.weight(), segment.written_at)
      if not has_slot(segment.live_slots, slot) { continue }
      usage.mark_live(place)
      match entry {
        :block(block) =>
          blocks.push((block, Extent { place, offset: u32(offset), checksum: block.checksum }))
        :inode(inode) => tree.restore_inode(inode, place)
        :removal(_) => panic("a removal has no slot")
      }
    }

    usage.advance(number, segment.end)
    if number != saved.hot and number != saved.cold { usage.close(number) }
  }

  tree.finish_restoring(blocks)
  var volume = Volume {
    log: Log.resume(layout, usage, saved.hot, saved.cold),
    tree,
    clock: saved.clock,
    serial: saved.serial,
  }

  volume.log.key = saved.checksum
  volume
}

// Applies the changes in each chunk that follows the checkpoint, up to the first that's torn. A
// change's blocks wait for its inode, so one that was cut off leaves only dead blocks.
fn roll_forward(edit volume: Volume) {
  var waiting = List<Extent>(), first = 0
  while find_next_chunk(edit volume.log) is some(bytes) {
    header = Header.read(bytes)
    segment = volume.log.segment_of(:hot)
    start = volume.log.usage.segments[segment].end
    summary = header.summary_in(bytes) else panic("the chunk is whole")
    for (entry, offset) in chunk.read_entries(summary) {
      match entry {
        :block(block) => {
          if waiting.is_empty() { first = block.index }
          place = volume.log.usage.add_slot(segment, entry.weight(), volume.clock)
          waiting.push(Extent { place, offset: u32(start + offset), checksum: block.checksum })
        }
        :inode(inode) => {
          place = volume.log.usage.add_slot(segment, entry.weight(), volume.clock)
          volume.apply_put(inode, place, first, waiting)
          waiting.clear()
        }
        :removal(number) => volume.apply_removal(number)
      }
    }

    volume.log.usage.advance(segment, bytes.size)
    volume.log.chunk_count += 1
  }
}

// The log goes on either where it ended or in the next free segment. Segments are only freed by a
// checkpoint, and the cleaner only takes them just before one, so that's the one the writer chose.
fn find_next_chunk(edit so_far: Log) -> List<u8>? {
  current = so_far.segment_of(:hot)
  end = so_far.usage.segments[current].end
  if read_whole_chunk(so_far, current, end) is some(bytes) { return bytes }

  next = try so_far.usage.next_free(current)
  bytes = try read_whole_chunk(so_far, next, 0)
  so_far.move_to(:hot, next)
  bytes
}

// Returns the chunk at an offset, if it's the log's next and every part of it reached the disk.
fn read_whole_chunk(so_far: Log, segment: Size, offset: Size) -> List<u8>? {
  layout = so_far.layout
  if offset == layout.segment_size { return none }
  sector = layout.sector_of(segment, offset)
  var bytes = List.filled(sector_size, u8(0))
  Drive.read(sector, edit bytes)
  header = Header.read(bytes)
  links =
    [true, false].map(follows_a_flush => so_far.link(sector, so_far.chunk_count, follows_a_flush))
  if not links.has(header.link) or header.chunk_size() > layout.segment_size - offset {
    return none
  }

  bytes.grow_to(header.chunk_size(), 0)
  if bytes.size > sector_size { Drive.read(sector + 1, edit bytes[sector_size..]) }
  for (entry, at) in chunk.read_entries(try header.summary_in(bytes)) {
    :block(block) = entry else continue
    if chunk.block_checksum(bytes[at..at + block.size]) != block.checksum { return none }
  }

  if header.matches_digest(bytes) { bytes } else { none }
}

// Looks past the end of the log for a chunk that followed a flush, until two whole segments in a
// row have had no chunk at all.
fn has_a_later_sync(take so_far: Log) -> Bool {
  count = so_far.chunk_count
  var skipped = 0, segments_left = 2
  loop {
    segment = so_far.segment_of(:hot)
    bytes = log.read_segment(so_far.layout, segment, so_far.layout.segment_size)
    for offset in so_far.usage.segments[segment].end..bytes.size by sector_size {
      header = Header.read(bytes[offset..])
      facts = header.link ^ so_far.link(so_far.layout.sector_of(segment, offset), 0, false)
      if count <= facts / 2 <= count + skipped and header.summary_in(bytes[offset..]) is not none {
        if facts % 2 == 1 and facts / 2 > count { return true }
        segments_left = 2
      }

      skipped += 1
    }

    if segments_left == 0 { return false }
    segments_left -= 1
    so_far.move_to(:hot, so_far.usage.next_free(segment) else return false)
  }
}
