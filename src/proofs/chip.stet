// The proof of `matches_two_buffers`. After each action, every byte in memory is the one that its
// origin names, in the request or in the finished two-buffer run.
part of chip

spec fn is_named(
  message: Message,
  code: Code,
  request: [u8],
  origin: rules.Origin,
  byte: u8,
) -> Bool {
  match origin {
    :request(address) => request.get(address) == byte
    :result(id, index) => value_after(message, code, request, message.steps, id).get(index) == byte
    :zero => byte == 0
    :junk => true
  }
}

spec fn agrees(
  message: Message,
  code: Code,
  request: [u8],
  done: [Action],
  area: Area,
  bytes: [u8],
) -> Bool {
  every address, byte in bytes {
    is_named(message, code, request, rules.origin(message, done, area, address), byte)
  }
}

proof fn same_reply_byte(
  message: Message,
  plan: Plan,
  code: Code,
  request: [u8],
  address: Int,
  origin: rules.Origin,
  byte: u8,
) {
  require rules.keeps_fields_apart(message, plan),
    rules.is_reply_byte(message, plan, address, origin)
  require is_named(message, code, request, origin, byte)
  claim byte == reply_byte(message, plan, code, request, address)

  if origin is :result(:reply(field), _) { prove range_list(0, message.reply.size)[field] == field }
}

proof fn one_buffer_agrees(message: Message, plan: Plan, code: Code, start: Chip, count: Int) {
  require rules.is_safe(message, plan), 0 <= count <= plan.actions.size
  require start.buffer.size == message.buffer_size and start.scratch.size == plan.scratch_size

  spec done = plan.actions[..count]
  spec chip = in_one_buffer(message, code, start, done)
  claim agrees(message, code, start.buffer, done, :buffer, chip.buffer)
  claim agrees(message, code, start.buffer, done, :scratch, chip.scratch)

  if count > 0 {
    one_buffer_agrees(message, plan, code, start, count - 1)
    earlier = plan.actions[..count - 1]
    before = in_one_buffer(message, code, start, earlier)
    match plan.actions[count - 1] {
      :copy_to_scratch(id, from, to) => {
        size = rules.size_of(message, id)
        copy_agrees(message, code, start.buffer, done, before, id, from, to, size)
      }
      :run(index, sources, targets) => {
        sees_same_inputs(
          message, plan, code, start.buffer, earlier, before, index, sources, targets,
        )
        results_settle(message, code, start.buffer, index)
      }
      :zero(_, _) => {}
    }
  }
}

// Partway through a copy, the bytes that are copied have their new origins, and the rest their old.
proof fn copy_agrees(
  message: Message,
  code: Code,
  request: [u8],
  done: [Action],
  chip: Chip,
  id: FieldId,
  from: Place,
  to: Size,
  count: Int,
) {
  require done.last() == :copy_to_scratch(id, from, to)
  require 0 <= count <= rules.size_of(message, id)
  require to + count <= chip.scratch.size, from.offset + count <= area_of(chip, from.area).size

  spec earlier = done[..done.size - 1]

  require agrees(message, code, request, earlier, :buffer, chip.buffer)
  require agrees(message, code, request, earlier, :scratch, chip.scratch)

  claim every address, byte in copied(chip, from, to, count).scratch {
    if to <= address < to + count {
      is_named(message, code, request, rules.origin(message, done, :scratch, address), byte)
    } else {
      byte == chip.scratch[address]
    }
  }

  if count > 0 {
    copy_agrees(message, code, request, done, chip, id, from, to, count - 1)
  }
}

proof fn sees_same_inputs(
  message: Message,
  plan: Plan,
  code: Code,
  request: [u8],
  done: [Action],
  chip: Chip,
  index: Size,
  sources: List<Place>,
  targets: List<Place>,
) {
  require index < message.steps.size
  require chip.buffer.size == message.buffer_size and chip.scratch.size == plan.scratch_size
  require rules.stays_inside(message, plan, :run(index, sources, targets))
  require rules.loses_no_input(message, done, :run(index, sources, targets))
  require agrees(message, code, request, done, :buffer, chip.buffer)
  require agrees(message, code, request, done, :scratch, chip.scratch)

  spec step = message.steps[index]
  spec seen = inputs_seen(message, code, chip, step, sources, targets)
  spec expected = values_after(message, code, request, message.steps, step.inputs)
  claim seen == expected

  prove every at in 0..sources.size { seen[at] == expected[at] } by {
    value_at(message, code, request, message.steps, step.inputs, at)
    prove seen[at].size == expected[at].size
    prove every byte in 0..seen[at].size { seen[at][byte] == expected[at][byte] } by {
      address = sources[at].offset + byte
      prove rules.origin(message, done, sources[at].area, address)
        == rules.byte_of(message, step.inputs[at], byte)
      prove seen[at][byte] == area_of(chip, sources[at].area)[address]
    }
  }
}

// When the two-buffer run ends, a step's results are still what it computes from its inputs.
proof fn results_settle(message: Message, code: Code, request: [u8], index: Size) {
  require index < message.steps.size

  spec step = message.steps[index]
  spec inputs = values_after(message, code, request, message.steps, step.inputs)
  claim every id in step.outputs {
    every at, byte in value_after(message, code, request, message.steps, id) {
      byte == code.byte(id, at, inputs)
    }
  }

  first_seen = values_after(message, code, request, message.steps[..index], step.inputs)
  prove every at in 0..step.inputs.size { inputs[at] == first_seen[at] } by {
    value_at(message, code, request, message.steps, step.inputs, at)
    value_at(message, code, request, message.steps[..index], step.inputs, at)
    stays_written(message, code, request, step.inputs[at], index, message.steps.size)
  }

  prove every id in step.outputs {
    every at, byte in value_after(message, code, request, message.steps, id) {
      byte == code.byte(id, at, inputs)
    }
  } by {
    stays_written(message, code, request, id, index + 1, message.steps.size)
  }
}

proof fn stays_written(
  message: Message,
  code: Code,
  request: [u8],
  id: FieldId,
  from: Int,
  to: Int,
) {
  require 0 <= from <= to <= message.steps.size
  require id is :request(_) or has_writer(message.steps[..from], id)
  claim value_after(message, code, request, message.steps[..to], id)
    == value_after(message, code, request, message.steps[..from], id)

  if from < to { stays_written(message, code, request, id, from, to - 1) }
}

proof fn value_at(
  message: Message,
  code: Code,
  request: [u8],
  steps: [Step],
  ids: [FieldId],
  at: Int,
) {
  require 0 <= at < ids.size
  claim values_after(message, code, request, steps, ids)[at]
    == value_after(message, code, request, steps, ids[at])

  if at < ids.size - 1 {
    value_at(message, code, request, steps, ids[..ids.size - 1], at)
  }
}
