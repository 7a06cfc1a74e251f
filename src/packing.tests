import random
import ./hidden_plans { Shape, planted_message }
import ./samples { message_from }

// Each field is a size, which may be followed by a pin.
fn pack(buffer_size: Int, fields: [Str], budget: Int = 1_000_000) -> List<Size> {
  var lines = ""
  for index, field in fields {
    lines.add("reply f{index} {field}; step s{index}: -> f{index};")
  }

  message = message_from(buffer_size, lines)
  first_offsets(message, holes(message), budget)
}

expect pack(9, ["1", "3", "2"]) == [0, 1, 4]
expect pack(9, ["3", "2 at 2", "2"]) == [4, 2, 0]
expect pack(9, ["2 at 8"]) fails :pin_outside(0)
expect pack(9, ["2 at 4", "2 at 3"]) fails :pins_overlap(1, 0)
expect pack(9, ["5", "5"]) fails :too_large(10)
expect pack(9, ["5", "1 at 4"]) fails :no_arrangement

test "packing backtracks when first fit fails, and says so if it runs out of time" {
  expect pack(8, ["1 at 4", "3", "2", "2"]) == [4, 5, 0, 2]
  expect pack(8, ["1 at 4", "3", "2", "2"], budget: 0) fails :gave_up
}

test "forty even fields are soon shown not to fill two odd holes" {
  sizes = List.filled_by(40, index => 2 * (40 - index))
  expect choose_holes(sizes, [819, 821], 10_000_000) fails :no_arrangement
}

type Small = Int where 1 <= it <= 5
type Room = Int where 1 <= it <= 9

fn can_fit(sizes: [Int], rooms: [Int]) -> Bool {
  [size, ..] = sizes else return true
  for hole, room in rooms {
    var left = copy rooms
    left[hole] -= size
    if room >= size and can_fit(sizes[1..], left) { return true }
  }

  false
}

test "packing finds an arrangement just when there is one" (items: [Small; 6], spaces: [Room; 3]) {
  sizes = items.map(size => Int(size)).sorted().reversed()
  var rooms = spaces.map(room => Int(room))
  memory = each(dead_ends.max_bytes, 300)  // With the second, it can remember just two dead ends.
  if can_fit(sizes, rooms) {
    for item, hole in choose_holes(sizes, rooms, 1_000_000, memory) { rooms[hole] -= sizes[item] }
    expect rooms.all(room => room >= 0)
  } else {
    expect choose_holes(sizes, rooms, 1_000_000, memory) fails :no_arrangement
  }
}

// Cuts each room into pieces, so that the pieces fill the rooms exactly.
fn cut_rooms(seed: u64, room_count: Int) -> (List<Int>, List<Int>) {
  var rng = random.new(seed), sizes = List<Int>(), rooms = List<Int>()
  for _ in 0..room_count {
    pieces = List.filled_by(rng.between(1, 5), _ => rng.between(2, 12))
    rooms.push(pieces.sum())
    sizes.append(pieces)
  }

  (sizes.sorted().reversed(), rooms)
}

// Exact packing can outlast any budget, so it may give up, but it can't say that there's no way.
test "pieces that fill up to eight holes exactly are never said not to fit" {
  room_count = each(4, 6, 8)
  var backtracked = 0
  for seed in 0..30 {
    (sizes, rooms) = cut_rooms(u64(seed), room_count)
    chosen = choose_holes(sizes, rooms, 200_000) catch problem {
      expect problem is :gave_up
      continue
    }

    var left = copy rooms
    for item, hole in chosen { left[hole] -= sizes[item] }
    expect left.all(room => room == 0)
    backtracked += Int((choose_holes(sizes, rooms, 0) catch _ { List<Int>() }).is_empty())
  }

  expect backtracked >= 10
}

test "a large reply that's known to fit is fitted" (seed: u64) {
  (fields, free) = each((20, 10), (20, 16), (64, 20), (64, 56))
  message = planted_message(seed, Shape { fields, free, lanes: 1, saved: 0 }).message
  expect first_offsets(message, holes(message), 20_000_000) succeeds
}
