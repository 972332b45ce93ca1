// Holds the few values that are too large to keep in every node, which refer to them by index.

pub type Pool<T: Owned> { items: List<T?>, vacant: List<u32> }

pub fn Pool.new() -> Pool<T> { Pool { items: [], vacant: [] } }

pub fn Pool.add(edit self, take item: T) -> u32 {
  if @vacant.pop() is some(index) {
    @items[index] = item
    return index
  }

  @items.push(item)
  u32(@items.size - 1)
}

pub inline fn Pool.at(self, index: u32) -> edit T {
  @items[index] else panic("the index is in use")
}

pub fn Pool.remove(edit self, index: u32) -> T {
  @vacant.push(index)
  @items[index].take() else panic("the index is in use")
}
