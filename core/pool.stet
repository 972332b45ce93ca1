// Holds the few values that are too large to keep in every node, which refer to them by index.

pub type Pool<T: Owned> { items: List<T?>, vacant: List<u32> }
  claim every index in @vacant { index < @items.size and @items[index] is none }
  claim every j in 0..@vacant.size {
    every i in 0..j { @vacant[i] != @vacant[j] }
  }

pub spec fn Pool.get(self, index: u32) -> T? {
  if index < @items.size { @items[index] } else { none }
}

pub fn Pool.new() -> Pool<T> { Pool { items: [], vacant: [] } }

pub fn Pool.add(edit self, take item: T) -> u32 {
  claim (old self).get(result) is none
    and @get(result) is some(added)
    and identical(added, old item)
  claim every other: u32 {
    other == result or identical(@get(other), (old self).get(other))
  }

  if @vacant.pop() is some(index) {
    @items[index] = item
    return index
  }

  @items.push(item)
  u32(@items.size - 1)
}

pub inline fn Pool.at(self, index: u32) -> edit T {
  @items[index] else panic("the index is in use")
}

pub fn Pool.remove(edit self, index: u32) -> T {
  claim (old self).get(index) is some(removed) and identical(result, removed)
  claim every other: u32 {
    other == index or identical(@get(other), (old self).get(other))
  }

  @vacant.push(index)
  @items[index].take() else panic("the index is in use")
}
