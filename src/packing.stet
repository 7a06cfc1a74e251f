// Fits the reply's free fields around the pinned ones, with no regard for the request.
import ./dead_ends { DeadEnds }
import ./message { Message, has_no_repeats }

pub type Problem =
  | pin_outside(field: Size)
  | pins_overlap(first: Size, second: Size)
  | too_large(total: Int)
  | no_arrangement  // The bytes add up, but the pins split them into holes of the wrong sizes.
  | gave_up         // There may or may not be an arrangement.

// What the problem says about the message is so. Whether an arrangement exists is only tested.
pub spec fn is_real(message: Message, problem: Problem) -> Bool {
  match problem {
    :pin_outside(field) =>
      pinned_range(message, field) is some((_, end)) and end > message.max_reply
    :pins_overlap(first, second) => {
      first != second
        and pinned_range(message, first) is some((start, end))
        and pinned_range(message, second) is some((other_start, other_end))
        and start < other_end
        and other_start < end
    }
    :too_large(total) =>
      total == message.reply.sum(field => field.size) and total > message.max_reply
    :no_arrangement | :gave_up => true
  }
}

pub spec fn pinned_range(message: Message, index: Size) -> (Int, Int)? {
  field = try message.reply.get(index)
  pin = try field.pin
  (pin, pin + field.size)
}

// A stretch of the reply that no pinned field covers.
pub data Hole { start: Size, end: Size }

// Returns the holes in order of offset.
pub fn holes(message: Message) -> List<Hole> {
  claim if fails problem { is_real(message, problem) }

  var pins = List<(Size, Size)>()
  for index, field in message.reply {
    invariant every (offset, pinned) in pins {
      pinned < index and message.reply[pinned].pin == offset
    }

    invariant has_no_repeats(pins)

    if field.pin is some(offset) { pins.push((offset, index)) }
  }

  pins.sort()
  var found = List<Hole>(), start: Size = 0
  for at, (offset, field) in pins {
    invariant start == if at == 0 { 0 } else { pins[at - 1].0 + message.reply[pins[at - 1].1].size }

    if offset < start { fail Problem.pins_overlap(pins[at - 1].1, field) }
    if offset > start { found.push(Hole { start, end: offset }) }
    start = offset + message.reply[field].size
    if start > message.max_reply { fail Problem.pin_outside(field) }
  }

  if start < message.max_reply { found.push(Hole { start, end: message.max_reply }) }
  found
}

// Returns an offset for every reply field. `budget` limits the work that's spent on backtracking.
pub fn first_offsets(message: Message, reply_holes: [Hole], budget: Int) -> List<Size> {
  claim if fails problem { is_real(message, problem) }

  total = message.sum_of_reply_fields()
  if total > message.max_reply { fail Problem.too_large(total) }

  largest_first = free_fields(message).sorted_by(field => -message.reply[field].size)
  sizes = largest_first.map(field => Int(message.reply[field].size))
  chosen = choose_holes(sizes, reply_holes.map(hole => hole.end - hole.start), budget)
  var hole_of = List.filled(message.reply.size, 0)
  for at, field in largest_first { hole_of[field] = chosen[at] }

  // Within a hole, the fields keep the order that they're listed in.
  var next_offset = reply_holes.map(hole => hole.start), offsets = List<Size>()
  for index, field in message.reply {
    if field.pin is some(offset) {
      offsets.push(offset)
    } else {
      offsets.push(next_offset[hole_of[index]])
      next_offset[hole_of[index]] += field.size
    }
  }

  offsets
}

pub fn free_fields(message: Message) -> List<Size> {
  var fields = List<Size>()
  for index, field in message.reply {
    if field.pin is none { fields.push(index) }
  }

  fields
}

// Bin packing, by first fit with backtracking. The sizes are in descending order.
fn choose_holes(
  sizes: [Int],
  take rooms: List<Int>,
  budget: Int,
  memory: Size = dead_ends.max_bytes,
) -> List<Int> {
  if sizes.sum() > rooms.sum() { fail Problem.no_arrangement }

  var chosen = List<Int>(), first_to_try = 0, work = 0

  // Each is a number of items placed and the sorted room that they left, in which the rest can't
  // fit.
  var ruled_out = DeadEnds<(Int, List<Int>)>.new(32 + 8 * rooms.size, memory)
  while chosen.size < sizes.size {
    item = chosen.size
    is_known_dead = not ruled_out.is_empty() and ruled_out.has((item, rooms.sorted()))
    if not is_known_dead
        and rooms[first_to_try..].find_where(room => room >= sizes[item]) is some(at) {
      hole = first_to_try + at
      rooms[hole] -= sizes[item]
      chosen.push(hole)

      // Equal items are interchangeable, so they only have to go into the holes in order.
      first_to_try = if sizes.get(item + 1) == sizes[item] { hole } else { 0 }
    } else {
      previous = chosen.pop() else fail Problem.no_arrangement

      // An item that follows an equal one hasn't tried the earlier holes, so it shows nothing.
      if sizes[item - 1] != sizes[item] { ruled_out.add((item, rooms.sorted())) }
      rooms[previous] += sizes[item - 1]
      first_to_try = previous + 1
      work += 2 * rooms.size + 16
      if work > budget { fail Problem.gave_up }
    }
  }

  chosen
}
