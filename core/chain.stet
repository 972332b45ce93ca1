// Each hot chunk has a link, which says how many have come before it since the last checkpoint, and
// whether those had all been flushed. That's what tells damage from a power cut, which can't harm a
// chunk once it's flushed.
//
// Both facts are masked by a keyed hash of the chunk's own sector, whose key is the checkpoint's
// checksum. So a chunk can be recognized without the one before it. Anything else, such as a file
// that holds a copy of some log, unmasks to a count that's far too large.

import siphash { siphash13 }
import u128 { U128 }

pub data Chain { key: u64, count: Size = 0, is_flushed: Bool = true }

// Returns the link for the next chunk, which starts at this sector.
pub fn Chain.link_at(self, sector: Size) -> u64 {
  mask(@key, sector) ^ u64(2 * @count + Int(@is_flushed))
}

// Returns the chain as it was when a link was made.
pub fn Chain.from_link(key: u64, sector: Size, link: u64) -> Chain? {
  facts = mask(key, sector) ^ link
  Chain { key, count: try Size.of(facts / 2), is_flushed: facts % 2 == 1 }
}

fn mask(key: u64, sector: Size) -> u64 { siphash13(U128 { low: key }.le_bytes(), u64(sector), []) }

// A link reads back as it was made.
pub proof fn link_reads_back(chain: Chain, sector: Size) {
  claim Chain.from_link(chain.key, sector, chain.link_at(sector)) == chain
}
