// Messages that are drawn around a hidden plan, so the planner is known to be able to do as well.
import random
import ./message { Message }
import ./samples { message_from }

// Makes a message that's known to have a plan with no scratch and no gaps, in a full buffer. It
// chooses that plan first, and then lets each step read only fields that are still intact.
pub fn solvable_message(seed: u64, field_count: Int) -> Message {
  var rng = random.new(seed), lines = ""
  request = List.filled_by(field_count, _ => rng.between(1, 12))
  var reply = copy request, owners = List<Int>()
  rng.shuffle(edit reply)
  for index, size in request {
    lines.add("request in{index} {size};")
    owners.grow_by(size, index)
  }

  var order = List.filled_by(field_count, index => index), steps = List<Text>()
  var intact = copy order
  rng.shuffle(edit order)
  for field in order {
    overwritten = owners[reply[..field].sum()..][..reply[field]]
    intact.retain(input => not overwritten.has(input))
    inputs = rng.sample(intact, min(3, intact.size)).map(input => "in{input}").join(" ")
    steps.push("reply out{field} {reply[field]}; step s{field}: {inputs} -> out{field};")
  }

  rng.shuffle(edit steps)
  message_from(owners.size, lines + steps.join(""))
}

// A message, and the offsets and step order of one plan for it.
pub data Planted { message: Message, offsets: List<Int>, order: List<Int> }

pub data Shape {
  fields: Int,  // in the request, and in the reply
  free: Int,    // reply fields that aren't pinned
  lanes: Int,   // Each step reads the latest result in its lane, so fewer lanes allow fewer orders.
  saved: Int,   // request fields that steps go on reading after the hidden plan overwrites them
}

// These have few enough layouts and orders for the model to find their least scratch.
pub const narrow_shapes: List<Shape> = [
  Shape { fields: 20, free: 4, lanes: 3, saved: 20 },
  Shape { fields: 20, free: 2, lanes: 5, saved: 6 },
  Shape { fields: 24, free: 5, lanes: 1, saved: 12 },
  Shape { fields: 40, free: 3, lanes: 2, saved: 8 },
  Shape { fields: 64, free: 3, lanes: 2, saved: 64 },
]

// Makes a large message around a hidden plan. Its reply has a few spare bytes.
pub fn planted_message(seed: u64, shape: Shape) -> Planted {
  var rng = random.new(seed), lines = "", owners = List<Int>()
  indexes = List.filled_by(shape.fields, index => index)
  for index in indexes {
    size = rng.between(1, 4)
    lines.add("request in{index} {size};")
    owners.grow_by(size, index)
  }

  sizes = indexes.map(_ => rng.between(1, 4))
  free = rng.sample(indexes, shape.free)
  gaps = rng.sample(indexes, 2)
  var offsets = List.filled(shape.fields, 0), end = 0
  for field in shuffled(indexes, edit rng) {
    offsets[field] = end
    end += sizes[field] + Int(gaps.has(field))
  }

  lines.add("max_reply {end};")
  for field, size in sizes {
    lines.add("reply out{field} {size}{if free.has(field) { "" } else { " at {offsets[field]}" }};")
  }

  owners.grow_to(end, -1)
  saved = rng.sample(indexes, shape.saved)
  var readable = copy indexes, unwritten = shuffled(indexes, edit rng), steps = List<Text>()
  var latest = List<Text>.filled(shape.lanes, "")
  while not unwritten.is_empty() {
    outputs = unwritten.split_off(max(unwritten.size - 1 - Int(rng.chance(0.1)), 0))
    reads_first = rng.chance(0.3)
    before = copy readable
    for field in outputs {
      overwritten = owners[offsets[field]..][..sizes[field]]
      readable.retain(input => saved.has(input) or not overwritten.has(input))
    }

    choices = if reads_first { before[..] } else { readable[..] }
    inputs = rng.sample(choices, min(rng.between(1, 3), choices.size)).map(input => "in{input}")
    lane = steps.size % shape.lanes
    results = outputs.map(field => "out{field}")
    steps.push(
      "step s{steps.size}{if reads_first { " reads_first" } else { "" }}: "
        + "{inputs.join(" ")} {latest[lane]} -> {results.join(" ")};"
    )
    latest[lane] = results[0]
  }

  // The steps are listed a lane at a time, so that the listing doesn't give the order away.
  ranks = shuffled(List.filled_by(shape.lanes, lane => lane), edit rng)
  turns = List.filled_by(steps.size, turn => turn)
  listed = turns.sorted_by(turn => ranks[turn % shape.lanes])
  message = message_from(owners.size, lines + listed.map(turn => copy steps[turn]).join(""))
  Planted { message, offsets, order: turns.sorted_by(position => listed[position]) }
}

// Makes a message whose buffer has a stretch that no step reads, which is before, among or after
// the inputs and just holds the free fields. The hidden plan puts them there.
pub fn roomy_message(seed: u64, request_count: Int, free_count: Int, pin_count: Int) -> Planted {
  var rng = random.new(seed), lines = "", end = 0
  var free_offsets = List<Int>(), offsets = List<Int>()
  sizes = List.filled_by(free_count, _ => rng.between(1, 12))
  stretch_before = rng.between(0, request_count)
  pinned_over = rng.sample(List.filled_by(request_count, index => index), pin_count)
  for index in 0..=request_count {
    if index == stretch_before {
      if rng.chance(0.5) { lines.add("request padding {sizes.sum()} at {end};") }
      free_offsets = List.filled_by(free_count, field => end + sizes[..field].sum())
      end += sizes.sum()
    }

    if index == request_count { break }
    size = rng.between(1, 12)
    lines.add("request in{index} {size} at {end};")
    if pinned_over.has(index) {
      lines.add("reply out{offsets.size} {size} at {end};")
      offsets.push(end)
    }

    end += size + Int(rng.chance(0.1))
  }

  for field, size in sizes { lines.add("reply out{pin_count + field} {size};") }
  lines.add(steps_reading_widely(edit rng, request_count, pin_count + free_count))
  order = List.filled_by(pin_count + free_count, step => step)
  Planted { message: message_from(end, lines), offsets: offsets + free_offsets, order }
}

// Makes a message whose buffer is a few bytes too small to hold the reply after the request. The
// hidden plan puts the reply against the buffer's end.
pub fn nearly_roomy_message(seed: u64, request_count: Int, reply_count: Int) -> Planted {
  var rng = random.new(seed), lines = ""
  request = List.filled_by(request_count, _ => rng.between(1, 12))
  reply = List.filled_by(reply_count, _ => rng.between(1, 12))
  for index, size in request { lines.add("request in{index} {size};") }
  for index, size in reply { lines.add("reply out{index} {size};") }
  lines.add(steps_reading_widely(edit rng, request_count, reply_count))
  start = request.sum() - rng.between(1, min(request_count, reply_count))
  Planted {
    message: message_from(start + reply.sum(), lines),
    offsets: List.filled_by(reply_count, field => start + reply[..field].sum()),
    order: List.filled_by(reply_count, step => step),
  }
}

// There's a step for each reply field. The last reads everything, as one that signs the reply does,
// so no input is finished early.
fn steps_reading_widely(edit rng: random.Rng, request_count: Int, reply_count: Int) -> Text {
  inputs = List.filled_by(request_count, index => "in{index}")
  results = List.filled_by(reply_count - 1, index => "out{index}")
  var lines = ""
  for index, output in results {
    lines.add("step s{index}: {rng.sample(inputs, min(3, request_count)).join(" ")} -> {output};")
  }

  lines + "step sign: {(inputs + results).join(" ")} -> out{reply_count - 1};"
}

// Makes a message in a full buffer, whose hidden plan puts `count` results on their own inputs, and
// `free_count` others in the one stretch that no step reads. Each pin is over an input that later
// steps may read, and the reply's lines are shuffled.
pub fn in_place_message(seed: u64, count: Int, free_count: Int, pin_count: Int) -> Planted {
  var rng = random.new(seed), lines = "temp key 2; step derive: -> key;", end = 0
  var reply = List<(Text, Int)>(), steps = List<Text>()
  pins = List.filled_by(pin_count, index => "in{count + index}")

  // The parts of the buffer are the inputs, the pins and then the stretch, in any order.
  for index in shuffled(List.filled_by(count + pin_count + 1, each => each), edit rng) {
    if index == count + pin_count {
      for field in 0..free_count {
        size = rng.between(1, 12)
        reply.push(("reply free{field} {size};", end))
        steps.push("step f{field}: {rng.choice(pins) else ""} -> free{field};")
        end += size
      }

      continue
    }

    size = rng.between(1, 12)
    lines.add("request in{index} {size} at {end};")
    if index < count {
      (key, room) = if rng.chance(0.2) { ("key", "room{index}") } else { ("", "") }
      if room != "" { lines.add("temp {room} 1;") }
      reply.push(("reply out{index} {size};", end))
      steps.push("step s{index} reads_first: {key} in{index} -> out{index} {room};")
    } else {
      reply.push(("reply out{index} {size} at {end};", end))
      steps.push("step s{index}: {rng.choice(pins) else ""} -> out{index};")
    }

    end += size
  }

  rng.shuffle(edit reply)
  rng.shuffle(edit steps)
  Planted {
    message: message_from(end, lines + reply.map(field => copy field.0).join("") + steps.join("")),
    offsets: reply.map(field => field.1),
    order: List.filled_by(steps.size + 1, step => step),
  }
}

fn shuffled(items: [Int], edit rng: random.Rng) -> List<Int> {
  var result = copy items
  rng.shuffle(edit result)
  result
}
