// Messages that are drawn at random from a seed. Nothing is known about their best plans.
import random
import ./message { Message }
import ./samples { message_from }

// Makes a message whose fields have 1 to `max_size` bytes, in a buffer with little room to spare.
// Its pins may clash, so it may have no plan.
pub fn random_message(seed: u64, max_fields: Int, max_size: Int) -> Message {
  var rng = random.new(seed), lines = "", request_size = 0
  request_count = rng.between(0, max_fields)
  for index in 0..request_count {
    (gap, size) = (Int(rng.chance(0.1)), rng.between(1, max_size))
    lines.add("request in{index} {size} at {request_size + gap};")
    request_size += gap + size
  }

  sizes = List.filled_by(rng.between(1, max_fields), _ => rng.between(1, max_size))
  max_reply = sizes.sum() + rng.below(max_size)
  lines.add("max_reply {max_reply};")
  pin_chance = if rng.chance(0.2) { 1.0 } else { 0.2 }
  var next_pin = 0
  for index, size in sizes {
    next_pin += Int(rng.chance(0.1))
    lines.add(
      "reply out{index} {size}{if rng.chance(pin_chance) { " at {next_pin}" } else { "" }};"
    )
    next_pin += size - Int(rng.chance(0.02))
  }

  var outputs = List.filled_by(sizes.size, index => "out{index}"), written = 0
  rng.shuffle(edit outputs)
  while written < outputs.size {
    lines.add("step s{written}{if rng.chance(0.3) { " reads_first" } else { "" }}:")
    for index in 0..request_count {
      if rng.below(request_count + 1) < 2 { lines.add(" in{index}") }
    }

    if written > 0 and rng.chance(0.3) { lines.add(" {outputs[rng.below(written)]}") }
    count = if written + 1 < outputs.size and rng.chance(0.2) { 2 } else { 1 }
    lines.add(" -> {outputs[written..written + count].join(" ")};")
    written += count
  }

  message_from(max(request_size, max_reply) + rng.below(2), lines)
}

// Makes a message with working values, checks and waits, whose reply fits with little to spare.
pub fn working_message(seed: u64, max_fields: Int, step_count: Int) -> Message {
  var rng = random.new(seed), lines = "", readable = List<Text>(), request_size = 0, reply_size = 0
  for index in 0..rng.between(0, max_fields) {
    size = rng.between(1, 3)
    lines.add("request in{index} {size};")
    readable.push("in{index}")
    request_size += size
  }

  var outputs = List.filled(step_count, List<Text>())
  for index in 0..rng.between(0, max_fields) {
    size = rng.between(1, 3)
    lines.add("reply out{index} {size}{if rng.chance(0.3) { " at {reply_size}" } else { "" }};")
    outputs[rng.below(step_count)].push("out{index}")
    reply_size += size
  }

  for index in 0..rng.between(0, step_count + 1) {
    lines.add("temp key{index} {rng.between(1, 6)};")
    outputs[rng.below(step_count)].push("key{index}")
  }

  for index, edit results in outputs {
    lines.add("step s{index}{if rng.chance(0.3) { " reads_first" } else { "" }}")
    after = rng.sample(List.filled_by(index, step => "s{step}"), min(index, rng.between(1, 2)))
    if index > 0 and rng.chance(0.25) { lines.add(" after {after.join(" ")}") }
    inputs = rng.sample(readable, min(readable.size, rng.below(4)))
    rng.shuffle(edit results)
    lines.add(": {inputs.join(" ")} -> {results.join(" ")};")
    readable.extend(results)
  }

  message_from(max(request_size, reply_size) + rng.between(1, 2), lines)
}

// Makes a message with too many free fields for the search to finish, whose buffer has a few bytes
// to spare for gaps. Each step reads from one to `max_inputs` request fields.
pub fn loose_message(seed: u64, field_count: Int, max_inputs: Int = 2) -> Message {
  var rng = random.new(seed), lines = ""
  request = List.filled_by(field_count, _ => rng.between(1, 12))
  reply = List.filled_by(field_count, _ => rng.between(1, 12))
  inputs = List.filled_by(field_count, index => "in{index}")
  for index, size in request { lines.add("request in{index} {size};") }
  for index, size in reply {
    lines.add(
      "reply out{index} {size}; step s{index}{if rng.chance(0.3) { " reads_first" } else { "" }}:"
    )
    lines.add(" {rng.sample(inputs, rng.between(1, max_inputs)).join(" ")} -> out{index};")
  }

  message_from(max(request.sum(), reply.sum()) + rng.between(1, 8), lines)
}
