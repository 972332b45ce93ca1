import random
import ../drive { SimDisk }
import ./scan

with Drive = SimDisk.new(100_000)

fn new_log() -> Log {
  Log.new(Layout.plan(Drive.sector_count(), 8192), Session.begin())
}

fn Log.add_bytes(edit self, stream: Stream, contents: [u8]) -> Extent {
  checksum = chunk.block_checksum(contents)
  @add_block(stream, Block { inode: 1, index: 0, size: u16(contents.size), checksum }, contents, 0)
}

test "blocks read back, whether or not they've been written" (steps: [(Stream, u8, Bool); 40]) {
  var log = new_log(), rng = random.new(1), extents = List<Extent>(), expected = List<u8>()
  for (stream, size, should_flush) in steps {
    contents = rng.bytes(2 * Int(size) + 1)
    extents.push(log.add_bytes(stream, contents))
    expected.extend(contents)
    if should_flush { log.flush() }
  }

  expect log.read(extents) == expected
}

test "many small blocks become one write for each segment, with no seek between those" {
  var log = new_log()
  extents = List.filled_by(300, _ => log.add_bytes(:hot, [u8(7); 100]))
  expect Drive.traffic.writes == 4 and Drive.traffic.seeks == 1
  _ = log.read(extents[..70])
  expect Drive.traffic.reads == 1
}

test "a segment's summaries say who owns each slot" {
  var log = new_log()
  extent = log.add_bytes(:hot, "crust")
  log.add_removal(9)
  log.flush()
  inode = Inode { number: 1, parent: 0, kind: :file, size: 5, name: "rye" }
  place = log.add_inode(:hot, inode, 0)
  log.flush()

  var bytes = List<u8>()
  scan.read_segment(log.layout, log.session, 0, log.usage.segments[0].end, edit bytes)
  chunks = scan.all_chunks(bytes)
  slots = scan.slots_in(chunks)
  expect slots.size == 2 and slots[place.slot].0 == :inode(inode)
  expect slots[extent.place.slot] is (:block(block), offset)
    and block.inode == 1
    and bytes[offset..].starts_with("crust")

  log.usage.mark_live(place, proof_only(:inode(1)))
  expect scan.live_slots_in(chunks, log.usage.segments[0].live_slots) == slots[1..]
  expect scan.live_slots_in(chunks, []) fails Error.damaged(_)
}

test "a damaged block is reported, and not returned" {
  var log = new_log()
  extent = log.add_bytes(:hot, "crust")
  log.flush()
  Drive.write(log.layout.sector_of(0, 0), [u8(0); sector_size])
  expect log.read([extent]) fails Error.damaged(_)
}

test "a segment that's opened again isn't answered from what it held before" {
  var log = new_log()
  while log.segment_of(:hot) == 0 { _ = log.add_bytes(:hot, [u8(7); 100]) }
  log.flush()
  log.usage.free_dead()
  log.move_to(:cold, 0)
  extent = log.add_bytes(:cold, "crust")

  at = log.heads[0].chunk.end
  log.repeat_contents(extent)
  expect log.heads[0].chunk.bytes[at..].starts_with("crust")
}
