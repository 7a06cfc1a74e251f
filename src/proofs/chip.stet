// The proof of `matches_two_buffers`. After each action, every byte in memory is the one that its
// origin names, in the request or in the finished two-buffer reply.
part of chip

spec fn is_named(plan: Plan, request: [u8], reply: [u8], origin: rules.Origin, byte: u8) -> Bool {
  match origin {
    :request(address) => request.get(address) == byte
    :result(field, index) => reply.get((plan.offsets.get(field) else 0) + index) == byte
    :zero => byte == 0
    :junk => true
  }
}

spec fn agrees(
  message: Message,
  plan: Plan,
  request: [u8],
  reply: [u8],
  done: [Action],
  area: Area,
  bytes: [u8],
) -> Bool {
  every address, byte in bytes {
    is_named(plan, request, reply, rules.origin(message, plan, done, area, address), byte)
  }
}

// The step's results in `reply` are what it computes from the inputs that are there.
spec fn is_settled(
  message: Message,
  plan: Plan,
  code: Code,
  request: [u8],
  reply: [u8],
  step: Step,
) -> Bool {
  inputs = inputs_of(message, plan, step, request, reply)
  every address, byte in reply {
    if rules.output_at(message, plan, step, address) is some(field) {
      byte == code.byte(field, address - plan.offsets[field], inputs)
    }
  }
}

proof fn one_buffer_agrees(
  message: Message,
  plan: Plan,
  code: Code,
  start: Chip,
  reply: [u8],
  count: Int,
) {
  require rules.is_safe(message, plan), 0 <= count <= plan.actions.size
  require start.buffer.size == message.buffer_size and start.scratch.size == plan.scratch_size
  require reply.size == plan.reply_size
  require every step in message.steps { is_settled(message, plan, code, start.buffer, reply, step) }

  spec done = plan.actions[..count]
  spec chip = in_one_buffer(message, plan, code, start, done)
  claim agrees(message, plan, start.buffer, reply, done, :buffer, chip.buffer)
  claim agrees(message, plan, start.buffer, reply, done, :scratch, chip.scratch)

  if count > 0 {
    one_buffer_agrees(message, plan, code, start, reply, count - 1)
    earlier = plan.actions[..count - 1]
    before = in_one_buffer(message, plan, code, start, earlier)
    match plan.actions[count - 1] {
      :save(field, from, to) => {
        size = rules.size_of(message, :request(field))
        copy_agrees(message, plan, start.buffer, reply, done, before, field, from, to, size)
      }
      :run(index, sources) => {
        sees_same_inputs(message, plan, code, start.buffer, reply, earlier, before, index, sources)
      }
      :zero(_, _) => {}
    }
  }
}

// Partway through a save, the bytes that are copied have their new origins, and the rest their old.
proof fn copy_agrees(
  message: Message,
  plan: Plan,
  request: [u8],
  reply: [u8],
  done: [Action],
  chip: Chip,
  field: Size,
  from: Place,
  to: Size,
  count: Int,
) {
  require done.last() == :save(field, from, to)
  require 0 <= count <= rules.size_of(message, :request(field))
  require to + count <= chip.scratch.size, from.offset + count <= area_of(chip, from.area).size

  spec earlier = done[..done.size - 1]

  require agrees(message, plan, request, reply, earlier, :buffer, chip.buffer)
  require agrees(message, plan, request, reply, earlier, :scratch, chip.scratch)

  claim every address, byte in copied(chip, from, to, count).scratch {
    if to <= address < to + count {
      is_named(plan, request, reply, rules.origin(message, plan, done, :scratch, address), byte)
    } else {
      byte == chip.scratch[address]
    }
  }

  if count > 0 {
    copy_agrees(message, plan, request, reply, done, chip, field, from, to, count - 1)
  }
}

proof fn sees_same_inputs(
  message: Message,
  plan: Plan,
  code: Code,
  request: [u8],
  reply: [u8],
  done: [Action],
  chip: Chip,
  index: Size,
  sources: List<Place>,
) {
  require index < message.steps.size
  require chip.buffer.size == message.buffer_size and chip.scratch.size == plan.scratch_size
  require rules.stays_inside(message, plan, :run(index, sources))
  require rules.loses_no_input(message, plan, done, :run(index, sources))
  require agrees(message, plan, request, reply, done, :buffer, chip.buffer)
  require agrees(message, plan, request, reply, done, :scratch, chip.scratch)

  spec step = message.steps[index]
  spec seen = inputs_seen(message, plan, code, chip, step, sources)
  spec expected = inputs_of(message, plan, step, request, reply)
  claim seen == expected

  prove every at in 0..sources.size { seen[at] == expected[at] } by {
    prove rules.is_intact(message, plan, done, step, step.inputs[at], sources[at])
    prove seen[at].size == expected[at].size
    prove every byte in 0..seen[at].size { seen[at][byte] == expected[at][byte] } by {
      address = sources[at].offset + byte
      prove rules.origin(message, plan, done, sources[at].area, address)
        == rules.byte_of(message, step.inputs[at], byte)
      prove seen[at][byte] == area_of(chip, sources[at].area)[address]
    }
  }
}

// No step disturbs what an earlier one read or wrote, or a gap.
proof fn two_buffers_settle(message: Message, plan: Plan, code: Code, request: [u8], count: Int) {
  require rules.keeps_fields_apart(message, plan), 0 <= count <= message.steps.size
  require plan.offsets.size == message.reply.size

  spec reply = in_two_buffers(message, plan, code, request, message.steps[..count])
  claim every at in 0..count {
    is_settled(message, plan, code, request, reply, message.steps[at])
  }

  claim every address, byte in reply {
    byte == 0 or any field in 0..message.reply.size { rules.covers(message, plan, field, address) }
  }

  if count > 0 {
    two_buffers_settle(message, plan, code, request, count - 1)
    last = message.steps[count - 1]
    before = in_two_buffers(message, plan, code, request, message.steps[..count - 1])
    inputs = inputs_of(message, plan, last, request, before)
    prove every at in 0..count {
      is_settled(message, plan, code, request, reply, message.steps[at])
    } by {
      keeps_inputs(message, plan, code, request, before, inputs, at, count - 1)
      if at < count - 1 {
        prove every address in 0..reply.size {
          if rules.output_at(message, plan, message.steps[at], address) is some(field) {
            rules.output_at(message, plan, last, address) is none
          }
        } by {
          if rules.output_at(message, plan, message.steps[at], address) is some(field) {
            spares_result(message, plan, count - 1, field, address)
          }
        }
      }
    }
  }
}

proof fn keeps_inputs(
  message: Message,
  plan: Plan,
  code: Code,
  request: [u8],
  reply: [u8],
  inputs: [List<u8>],
  reader: Int,
  writer: Int,
) {
  require rules.keeps_fields_apart(message, plan), 0 <= reader <= writer < message.steps.size
  require plan.offsets.size == message.reply.size

  spec step = message.steps[reader]
  spec written = with_results(message, plan, code, message.steps[writer], inputs, reply)
  spec before = inputs_of(message, plan, step, request, reply)
  spec after = inputs_of(message, plan, step, request, written)
  claim after == before

  prove every at in 0..step.inputs.size { after[at] == before[at] } by {
    if step.inputs[at] is :reply(field) {
      prove has_writer(message.steps[..reader], field)
      prove every byte in 0..before[at].size { after[at][byte] == before[at][byte] } by {
        spares_result(message, plan, writer, field, plan.offsets[field] + byte)
      }
    }
  }
}

proof fn spares_result(message: Message, plan: Plan, step: Int, field: Int, address: Int) {
  require rules.keeps_fields_apart(message, plan), 0 <= step < message.steps.size
  require has_writer(message.steps[..step], field), rules.covers(message, plan, field, address)
  claim rules.output_at(message, plan, message.steps[step], address) is none
}
