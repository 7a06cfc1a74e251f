// Hands out scratch space. When the free bytes are scattered, it moves what's there together, so
// that the chip never needs more scratch than the most that's in it at one time.

// `value` is the caller's number for a saved field or a working value.
pub data Slot { value: Size, offset: Size, size: Size }
pub data Move { value: Size, from: Size, to: Size }

// The slots are in order of offset.
pub type Scratch { capacity: Size, used: Size = 0, slots: List<Slot> = [] }

pub fn Scratch.new(capacity: Size) -> Scratch { Scratch { capacity } }

// Returns the value's offset, and the moves that have to be made first, in order.
pub fn Scratch.allocate(edit self, value: Size, size: Size) -> (Size, List<Move>) {
  require size > 0, @used + size <= @capacity

  (first, past) = @cheapest_run(size)
  var offset = @end_before(first), moves = List<Move>()
  for edit slot in @slots[first..past] {
    moves.push(Move { value: slot.value, from: slot.offset, to: offset })
    slot.offset = offset
    offset += slot.size
  }

  @slots.insert(past, Slot { value, offset, size })
  @used += size
  (offset, moves)
}

pub fn Scratch.free(edit self, offset: Size) {
  slot = @slots.remove(@slots.partition_point(each => each.offset < offset))
  @used -= slot.size
}

// Returns the run of slots with the fewest bytes that opens a large enough gap by moving down. The
// run is empty if there's such a gap already.
fn Scratch.cheapest_run(self, size: Size) -> (Int, Int) {
  count = @slots.size
  if @end_before(count) == @used { return (count, count) }

  var best = (0, count), best_bytes = @used + 1, first = 0, bytes = 0
  for past in 0..=count {
    limit = if past < count { @slots[past].offset } else { @capacity }
    while limit - @end_before(first) - bytes >= size {
      if first == past { return (first, past) }
      if bytes < best_bytes { (best, best_bytes) = ((first, past), bytes) }
      bytes -= @slots[first].size
      first += 1
    }

    if past < count { bytes += @slots[past].size }
  }

  best
}

fn Scratch.end_before(self, index: Int) -> Size {
  if index == 0 { 0 } else { @slots[index - 1].offset + @slots[index - 1].size }
}
