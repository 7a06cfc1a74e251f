// Messages and plans that several modules' tests share.
import random
import ./message { Message }
import ./parse
import ./plan { Place, Plan }

pub fn message_from(buffer_size: Int, lines: Str) -> Message {
  parse.messages("buffer {buffer_size}\nmessage m\n{lines.replace(";", "\n")}")[0]
}

pub fn in_buffer(offset: Size) -> Place { Place { area: :buffer, offset } }
pub fn in_scratch(offset: Size) -> Place { Place { area: :scratch, offset } }

// Each step's result goes over the other's input, and the reply has a gap at byte 2.
pub fn crossed() -> Message {
  message_from(
    7,
    "request a 3; request b 4; reply x 4 at 3; reply y 2 at 0; step s: a -> x; step t: b -> y",
  )
}

pub fn crossed_plan() -> Plan {
  Plan {
    offsets: [3, 0],
    reply_size: 7,
    scratch_size: 3,
    actions: [
      :save(0, in_buffer(0), 0),
      :run(1, [in_buffer(3)]),
      :run(0, [in_scratch(0)]),
      :zero(2, 1),
    ],
  }
}

pub fn in_place() -> Message { message_from(3, "request a 3; reply x 3; step s: a -> x") }

// Saves the three bytes of `in_place`'s input at one offset, and moves them to another.
pub fn moving_plan(from: Size, to: Size) -> Plan {
  Plan {
    offsets: [0],
    reply_size: 3,
    scratch_size: max(from, to) + 3,
    actions: [
      :save(0, in_buffer(0), from),
      :save(0, in_scratch(from), to),
      :run(0, [in_scratch(to)]),
    ],
  }
}

// Makes a message whose fields have 1 to `max_size` bytes, in a buffer with little room to spare.
// Its pins may clash, so it may have no plan.
pub fn random_message(seed: u64, max_fields: Int, max_size: Int) -> Message {
  var rng = random.new(seed), lines = "", request_size = 0
  request_count = rng.between(0, max_fields)
  for index in 0..request_count {
    (gap, size) = (Int(rng.chance(0.1)), rng.between(1, max_size))
    lines.add("request in{index} {size} at {request_size + gap};")
    request_size += gap + size
  }

  sizes = List.filled_by(rng.between(1, max_fields), _ => rng.between(1, max_size))
  max_reply = sizes.sum() + rng.below(max_size)
  lines.add("max_reply {max_reply};")
  pin_chance = if rng.chance(0.2) { 1.0 } else { 0.2 }
  var next_pin = 0
  for index, size in sizes {
    next_pin += Int(rng.chance(0.1))
    lines.add(
      "reply out{index} {size}{if rng.chance(pin_chance) { " at {next_pin}" } else { "" }};"
    )
    next_pin += size - Int(rng.chance(0.02))
  }

  var outputs = List.filled_by(sizes.size, index => "out{index}"), written = 0
  rng.shuffle(edit outputs)
  while written < outputs.size {
    lines.add("step s{written}{if rng.chance(0.3) { " reads_first" } else { "" }}:")
    for index in 0..request_count {
      if rng.below(request_count + 1) < 2 { lines.add(" in{index}") }
    }

    if written > 0 and rng.chance(0.3) { lines.add(" {outputs[rng.below(written)]}") }
    count = if written + 1 < outputs.size and rng.chance(0.2) { 2 } else { 1 }
    lines.add(" -> {outputs[written..written + count].join(" ")};")
    written += count
  }

  message_from(max(request_size, max_reply) + rng.below(2), lines)
}

// Makes a message that's known to have a plan with no scratch and no gaps, in a full buffer. It
// chooses that plan first, and then lets each step read only fields that are still intact.
pub fn solvable_message(seed: u64, field_count: Int) -> Message {
  var rng = random.new(seed), lines = ""
  request = List.filled_by(field_count, _ => rng.between(1, 12))
  var reply = copy request, owners = List<Int>()
  rng.shuffle(edit reply)
  for index, size in request {
    lines.add("request in{index} {size};")
    owners.grow_by(size, index)
  }

  var order = List.filled_by(field_count, index => index), steps = List<Text>()
  var intact = copy order
  rng.shuffle(edit order)
  for field in order {
    overwritten = owners[reply[..field].sum()..][..reply[field]]
    intact.retain(input => not overwritten.has(input))
    inputs = rng.sample(intact, min(3, intact.size)).map(input => "in{input}").join(" ")
    steps.push("reply out{field} {reply[field]}; step s{field}: {inputs} -> out{field};")
  }

  rng.shuffle(edit steps)
  message_from(owners.size, lines + steps.join(""))
}
