// Rescuing: does what mounting does, with whichever entries can still be read.

import ./aftermath { Aftermath }
import ./catalog { Catalog }
import ./checkpoint
import ./chunk { Block }
import ./error { Error }
import ./layout { Layout }
import ./remains { Remains, Replayed }
import ./session { Session }
import ./shelving { Shelves }
import ./survey { Piece }
import ./trail { Break, Found, Trail }

pub data Report {
  // The sorted paths of files that aren't offered, where their names survive.
  left_out: List<Text>,
  may_lack_more: Bool,    // Whether anything else may be missing or out of date.
  lost_and_found: Text?,  // The path of that directory, if one was needed.
}

pub fn Report.has_loss(self) -> Bool { @may_lack_more or not @left_out.is_empty() }

pub fn salvage(layout: Layout, session: Session) -> (Catalog, Report) {
  saved = checkpoint.load(layout, session)
  if not saved.suits(layout) {
    fail Error.damaged("its checkpoint is for segments of another size")
  }

  var earlier = Remains.new(layout.block_size())
  harm = survey.live_entries(layout, session, saved, sifted => match sifted.entry {
    :block(block) => earlier.put_block(block, sifted.piece)
    :inode(inode) => earlier.put_inode(inode)
    :removal(_) => panic("a removal has no slot")
  })

  // Unlike a mount, this searches every segment that the log could have reached.
  var chunks = Trail.new(layout, session, saved, reach: layout.segment_count), waiting = Waiting()
  first_break = replay_to_break(layout, edit chunks, edit waiting, edit earlier)
  past_damage = chunks.past_damage(first_break)
  later = replay_past_damage(layout, past_damage else [], edit waiting).settle(earlier)

  Shelves { catalog: offered, left_out, lost_and_found } =
    shelving.shelve(layout.block_size(), earlier, later)
  may_lack_more = harm.has_lost_entries or past_damage is not none
  (offered, Report { left_out, may_lack_more, lost_and_found })
}

// A change's blocks wait for its inode, which may be in a later chunk.
type Waiting = List<(Block, Piece?)>

fn replay_to_break(
  layout: Layout,
  edit chunks: Trail,
  edit waiting: Waiting,
  edit earlier: Remains,
) -> Break {
  claim if succeeds { chunks.has_stopped_at(result) }

  loop {
    match take chunks.next() {
      :whole(found) => replay(layout, found, edit waiting, edit earlier)
      :broken(at) => return at
    }
  }
}

fn replay_past_damage(layout: Layout, chunks: [Found], edit waiting: Waiting) -> Aftermath
    fails Error {
  var later = Aftermath.new(layout.block_size())
  for found in chunks {
    if found.follows_gap {
      waiting.clear()
      later.begin_stretch()
    }

    replay(layout, found, edit waiting, edit later)
  }

  later
}

fn replay<Files: Replayed>(layout: Layout, found: Found, edit waiting: Waiting, edit files: Files)
    fails Error {
  doubtful = if found.is_whole {
    Set<Size>()
  } else {
    survey.doubtful_blocks(found.bytes, found.summary, is_whole: false)
  }

  sector = layout.sector_of(found.segment, found.start)
  for (entry, offset) in chunk.read_entries(found.summary) {
    match entry {
      :block(block) => waiting.push((block, survey.piece_of(entry, sector, offset, doubtful)))
      :inode(inode) => {
        files.commit(waiting, inode)
        waiting.clear()
      }
      :removal(number) => files.remove(number)
    }
  }
}
