fn holding(capacity: Size, sizes: [Size]) -> Scratch {
  var scratch = Scratch.new(capacity)
  for value, size in sizes { _ = scratch.allocate(value, size) }
  scratch
}

test "a gap that's large enough is reused" {
  var scratch = holding(6, [2, 3, 1])
  scratch.free(2)
  expect scratch.allocate(9, 3) == (2, [])
}

test "as few bytes as possible are moved to make room" {
  var scratch = holding(9, [1, 5, 1, 1, 1])
  for offset in [0, 6, 8] { scratch.free(offset) }
  expect scratch.allocate(9, 2) == (7, [Move { value: 3, from: 7, to: 6 }])
}

type Small = Int where 1 <= it <= 5
type Change = allocate(Small) | free(u8)

test "every value keeps its bytes, and whatever adds up fits" (changes: List<Change>) {
  var scratch = Scratch.new(12), memory = [-1; 12]
  for value, change in changes {
    match change {
      :allocate(size) if scratch.used + size <= 12 => {
        (offset, moves) = scratch.allocate(value, size)
        for move in moves {
          expect move.to < move.from
          slot = scratch.slots.first_where(each => each.value == move.value) else panic("saved")
          for at in 0..slot.size { memory[move.to + at] = memory[move.from + at] }
        }

        memory[offset..offset + size].fill(value)

        // No stray copy is left of a value that moved.
        for slot in scratch.slots {
          expect memory.count(owner => owner == slot.value) == slot.size
        }
      }
      :free(pick) if scratch.used > 0 => {
        scratch.free(scratch.slots[Int(pick) % scratch.slots.size].offset)
      }
      else => {}
    }

    for slot in scratch.slots {
      expect memory[slot.offset..slot.offset + slot.size].all(owner => owner == slot.value)
    }
  }
}
