// What a plan does to real bytes, stated for the prover. None of this is built into the program.
import ./message { FieldId, Message, Step, has_writer }
import ./plan { Action, Area, Place, Plan }
import ./rules

part proofs/chip

pub spec data Chip { buffer: List<u8>, scratch: List<u8> }

// What the chip's steps compute, as a table that can hold any function of their inputs.
pub spec data Code { rows: List<Row> }

// Given these inputs, the step that writes the field puts this byte at this index of it.
pub spec data Row { field: FieldId, index: Int, inputs: List<List<u8>>, byte: u8 }

pub spec fn Code.byte(self, field: FieldId, index: Int, inputs: [List<u8>]) -> u8 {
  opaque

  at = @rows.find_where(row => row.field == field and row.index == index and row.inputs == inputs)
  if at is some(found) { @rows[found].byte } else { 0 }
}

// Whatever the request is, whatever else is in memory and whatever the steps compute, a safe plan
// leaves the reply that a chip with a second buffer would have built. If there are working
// values, it leaves only zeros in scratch.
pub proof fn matches_two_buffers(message: Message, plan: Plan, code: Code, start: Chip) {
  require rules.is_safe(message, plan)
  require start.buffer.size == message.buffer_size and start.scratch.size == plan.scratch_size
  claim in_one_buffer(message, code, start, plan.actions).buffer[..plan.reply_size]
    == in_two_buffers(message, plan, code, start.buffer)
  claim if message.temps.size > 0 {
    every byte in in_one_buffer(message, code, start, plan.actions).scratch { byte == 0 }
  }

  one_buffer_agrees(message, plan, code, start, plan.actions.size)
  actual = in_one_buffer(message, code, start, plan.actions).buffer
  expected = in_two_buffers(message, plan, code, start.buffer)
  prove every address in 0..plan.reply_size { actual[address] == expected[address] } by {
    origin = rules.origin(message, plan.actions, :buffer, address)
    same_reply_byte(message, plan, code, start.buffer, address, origin, actual[address])
  }
}

// Puts each reply field in a second buffer that starts as zeros. It uses the plan's layout, but not
// its actions.
pub spec fn in_two_buffers(message: Message, plan: Plan, code: Code, request: [u8]) -> [u8] {
  claim result.size == plan.reply_size

  range_list(0, plan.reply_size).map(address => reply_byte(message, plan, code, request, address))
}

pub spec fn reply_byte(
  message: Message,
  plan: Plan,
  code: Code,
  request: [u8],
  address: Int,
) -> u8 {
  fields = range_list(0, message.reply.size)
  field = fields.find_where(each => rules.covers(message, plan, each, address)) else return 0
  value_after(message, code, request, message.steps, :reply(field))[address - plan.offsets[field]]
}

// Returns a field's bytes, once the steps have run as listed and with nothing overwritten.
pub spec fn value_after(
  message: Message,
  code: Code,
  request: [u8],
  steps: [Step],
  id: FieldId,
) -> [u8] {
  decreases (steps.size, 0)
  claim result.size == rules.size_of(message, id)

  size = rules.size_of(message, id)
  if id is :request(field) {
    return bytes_at(request, message.request.get(field)?.offset else 0, size)
  }

  last = steps.last() else return repeated_byte(0, size)
  earlier = steps[..steps.size - 1]
  if not last.outputs.has(id) { return value_after(message, code, request, earlier, id) }
  inputs = values_after(message, code, request, earlier, last.inputs)
  range_list(0, size).map(index => code.byte(id, index, inputs))
}

pub spec fn values_after(
  message: Message,
  code: Code,
  request: [u8],
  steps: [Step],
  ids: [FieldId],
) -> [List<u8>] {
  decreases (steps.size, ids.size)
  claim result.size == ids.size

  last = ids.last() else return []
  values_after(message, code, request, steps, ids[..ids.size - 1])
    + [value_after(message, code, request, steps, last)]
}

pub spec fn in_one_buffer(message: Message, code: Code, start: Chip, done: [Action]) -> Chip {
  claim result.buffer.size == start.buffer.size and result.scratch.size == start.scratch.size

  last = done.last() else return start
  chip = in_one_buffer(message, code, start, done[..done.size - 1])
  match last {
    :copy_to_scratch(id, from, to) => copied(chip, from, to, rules.size_of(message, id))
    :run(index, sources, targets) => {
      step = message.steps.get(index) else return chip
      inputs = inputs_seen(message, code, chip, step, sources, targets)
      Chip {
        buffer: with_results(message, code, chip, step, inputs, targets, :buffer),
        scratch: with_results(message, code, chip, step, inputs, targets, :scratch),
      }
    }
    :zero(place, size) => Chip {
      buffer: with_zeros(chip, place, size, :buffer),
      scratch: with_zeros(chip, place, size, :scratch),
    }
  }
}

pub spec fn with_zeros(chip: Chip, place: Place, size: Int, area: Area) -> [u8] {
  bytes = area_of(chip, area)
  range_list(0, bytes.size).map(address => {
    if rules.includes(place, size, area, address) { u8(0) } else { bytes[address] }
  })
}

// Copies into scratch a byte at a time, from the lowest up.
pub spec fn copied(chip: Chip, from: Place, to: Size, size: Int) -> Chip {
  claim result.buffer == chip.buffer and result.scratch.size == chip.scratch.size

  if size <= 0 { return chip }
  before = copied(chip, from, to, size - 1)
  if to + size > before.scratch.size { return before }
  byte = area_of(before, from.area).get(from.offset + size - 1) else 0
  Chip { ..before, scratch: before.scratch.with_item_at(to + size - 1, byte) }
}

// A step may have written anything at its outputs before it reads, though not in the buffer if it
// reads first. What `code` gives for no inputs stands for that.
pub spec fn inputs_seen(
  message: Message,
  code: Code,
  chip: Chip,
  step: Step,
  sources: [Place],
  targets: [Place],
) -> [List<u8>] {
  range_list(0, min(sources.size, step.inputs.size)).map(at => {
    area = sources[at].area
    spoiled = with_results(message, code, chip, step, [], targets, area)
    seen = if step.reads_first and area is :buffer { chip.buffer[..] } else { spoiled }
    bytes_at(seen, sources[at].offset, rules.size_of(message, step.inputs[at]))
  })
}

// Returns an area of the chip, after the step has written what it computes from the inputs.
pub spec fn with_results(
  message: Message,
  code: Code,
  chip: Chip,
  step: Step,
  inputs: [List<u8>],
  targets: [Place],
  area: Area,
) -> [u8] {
  bytes = area_of(chip, area)
  range_list(0, bytes.size).map(address => {
    match rules.output_at(message, step, targets, area, address) {
      some(at) => code.byte(step.outputs[at], address - targets[at].offset, inputs)
      none => bytes[address]
    }
  })
}

pub spec fn area_of(chip: Chip, area: Area) -> [u8] {
  if area is :buffer { chip.buffer } else { chip.scratch }
}

pub spec fn bytes_at(bytes: [u8], offset: Int, size: Int) -> [u8] {
  range_list(offset, offset + size).map(address => bytes.get(address) else 0)
}
