// The reply's offsets, in a form that's cheap to rearrange. A change only says roughly where a
// field should go, and `settle` then pushes its neighbors aside.
import ./message { Message }
import ./packing { Hole }

data Item { field: Size, size: Size, hole: Size, offset: Int }

// The items are the free fields, from left to right.
pub type Layout { items: List<Item> }

pub fn Layout.new(message: Message, holes: [Hole], offsets: [Size]) -> Layout {
  var items = packing.free_fields(message).map(field => Item {
    field,
    size: message.reply[field].size,
    hole: hole_near(holes, offsets[field]),
    offset: offsets[field],
  })

  items.sort_by_int(item => item.offset)
  Layout { items }
}

pub fn Layout.free_count(self) -> Size { @items.size }

pub fn Layout.copy_from(edit self, other: Layout) { @items.copy_from(other.items) }

// Moves a field so that it starts at `edge`, or so that it ends there.
pub fn Layout.relocate(edit self, holes: [Hole], index: Size, edge: Int, ends_there: Bool) {
  var item = @items.remove(index)
  item.offset = if ends_there { edge - item.size } else { edge }
  middle = item.offset + item.size / 2
  item.hole = hole_near(holes, middle)
  at = @items.partition_point(
    other => (other.hole, other.offset + other.size / 2) < (item.hole, middle)
  )
  @items.insert(at, item)
}

pub fn Layout.exchange(edit self, first: Size, second: Size) {
  (a, b) = (@items[first], @items[second])
  @items[first] = Item { ..a, field: b.field, size: b.size }
  @items[second] = Item { ..b, field: a.field, size: a.size }
}

// Pushes the fields apart, into their holes and below `limit`. If one of the holes is too full, it
// returns false, and the layout is of no further use.
pub fn Layout.settle(edit self, holes: [Hole], limit: Int) -> Bool {
  var floor = 0
  for edit item in @items {
    item.offset = max(item.offset, max(floor, holes[item.hole].start))
    floor = min(item.offset + item.size, holes[item.hole].end)
  }

  var ceiling = limit
  for edit item in reverse @items {
    item.offset = min(item.offset, min(ceiling, holes[item.hole].end) - item.size)
    if item.offset < holes[item.hole].start { return false }
    ceiling = item.offset
  }

  true
}

// Sets the offsets of the free fields, which have to be settled.
pub fn Layout.write_offsets(self, edit offsets: [Size]) {
  for item in @items { offsets[item.field] = item.offset }
}

// Returns the hole that has the offset, or else the next one, or else the last.
fn hole_near(holes: [Hole], offset: Int) -> Size {
  min(holes.partition_point(hole => hole.end <= offset), holes.size - 1)
}
