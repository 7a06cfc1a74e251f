fn holding(capacity: Size, sizes: [Size]) -> Scratch {
  var scratch = Scratch.new(capacity)
  for field, size in sizes { _ = scratch.allocate(field, size) }
  scratch
}

test "a gap that's large enough is reused" {
  var scratch = holding(6, [2, 3, 1])
  scratch.free(2)
  expect scratch.allocate(9, 3) == (2, [])
}

test "it slides as few bytes as it can" {
  var scratch = holding(9, [1, 5, 1, 1, 1])
  for offset in [0, 6, 8] { scratch.free(offset) }
  expect scratch.allocate(9, 2) == (7, [Slide { field: 3, from: 7, to: 6 }])
}

type Small = Int where 1 <= it <= 5
type Change = allocate(Small) | free(u8)

test "every field keeps its bytes, and whatever adds up fits" (changes: List<Change>) {
  var scratch = Scratch.new(12), memory = [-1; 12]
  for field, change in changes {
    match change {
      :allocate(size) if scratch.used + size <= 12 => {
        (offset, slides) = scratch.allocate(field, size)
        for slide in slides {
          expect slide.to < slide.from
          slot = scratch.slots.first_where(each => each.field == slide.field) else panic("saved")
          for at in 0..slot.size { memory[slide.to + at] = memory[slide.from + at] }
        }

        memory[offset..offset + size].fill(field)

        // No stray copy is left of a field that slid.
        for slot in scratch.slots {
          expect memory.count(owner => owner == slot.field) == slot.size
        }
      }
      :free(pick) if scratch.used > 0 => {
        scratch.free(scratch.slots[Int(pick) % scratch.slots.size].offset)
      }
      else => {}
    }

    for slot in scratch.slots {
      expect memory[slot.offset..slot.offset + slot.size].all(owner => owner == slot.field)
    }
  }
}
