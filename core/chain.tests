test "a link means nothing at another sector, or with another key" (chain: Chain, sector: u32) {
  link = chain.link_at(sector)
  expect Chain.from_link(chain.key, sector, link) == chain
  for (key, other) in [(chain.key, Int(sector) + 1), (chain.key ^ 1, Int(sector))] {
    if Chain.from_link(key, other, link) is some(found) { expect found.count > 1 << 32 }
  }
}
