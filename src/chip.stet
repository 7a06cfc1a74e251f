// What a plan does to real bytes, stated for the prover. None of this is built into the program.
import ./message { FieldId, Message, Step, has_writer }
import ./plan { Action, Area, Place, Plan }
import ./rules

part proofs/chip

pub spec data Chip { buffer: List<u8>, scratch: List<u8> }

// What the chip's steps compute, as a table that can hold any function of their inputs.
pub spec data Code { rows: List<Row> }

// Given these inputs, the step that writes the reply field puts this byte at this index of it.
pub spec data Row { field: Int, index: Int, inputs: List<List<u8>>, byte: u8 }

pub spec fn Code.byte(self, field: Int, index: Int, inputs: [List<u8>]) -> u8 {
  opaque

  at = @rows.find_where(row => row.field == field and row.index == index and row.inputs == inputs)
  if at is some(found) { @rows[found].byte } else { 0 }
}

// Whatever the request is, whatever else is in memory and whatever the steps compute, a safe plan
// leaves the reply that a chip with a second buffer would have built.
pub proof fn matches_two_buffers(message: Message, plan: Plan, code: Code, start: Chip) {
  require rules.is_safe(message, plan)
  require start.buffer.size == message.buffer_size and start.scratch.size == plan.scratch_size
  claim in_one_buffer(message, plan, code, start, plan.actions).buffer[..plan.reply_size]
    == in_two_buffers(message, plan, code, start.buffer, message.steps)

  reply = in_two_buffers(message, plan, code, start.buffer, message.steps)
  two_buffers_settle(message, plan, code, start.buffer, message.steps.size)
  one_buffer_agrees(message, plan, code, start, reply, plan.actions.size)
}

// Runs the steps in the order that they're listed, into a second buffer that starts as zeros. It
// uses the plan's layout, but not its actions.
pub spec fn in_two_buffers(
  message: Message,
  plan: Plan,
  code: Code,
  request: [u8],
  steps: [Step],
) -> [u8] {
  claim result.size == plan.reply_size

  last = steps.last() else return repeated_byte(0, plan.reply_size)
  reply = in_two_buffers(message, plan, code, request, steps[..steps.size - 1])
  with_results(message, plan, code, last, inputs_of(message, plan, last, request, reply), reply)
}

pub spec fn inputs_of(
  message: Message,
  plan: Plan,
  step: Step,
  request: [u8],
  reply: [u8],
) -> [List<u8>] {
  step.inputs.map(input => match input {
    :request(field) =>
      bytes_at(request, message.request.get(field)?.offset else 0, rules.size_of(message, input))
    :reply(field) => bytes_at(reply, plan.offsets.get(field) else 0, rules.size_of(message, input))
  })
}

pub spec fn in_one_buffer(
  message: Message,
  plan: Plan,
  code: Code,
  start: Chip,
  done: [Action],
) -> Chip {
  claim result.buffer.size == start.buffer.size and result.scratch.size == start.scratch.size

  last = done.last() else return start
  chip = in_one_buffer(message, plan, code, start, done[..done.size - 1])
  match last {
    :save(field, from, to) => copied(chip, from, to, rules.size_of(message, :request(field)))
    :run(index, sources) => {
      step = message.steps.get(index) else return chip
      inputs = inputs_seen(message, plan, code, chip, step, sources)
      Chip { ..chip, buffer: with_results(message, plan, code, step, inputs, chip.buffer) }
    }
    :zero(offset, size) => {
      buffer = range_list(0, chip.buffer.size).map(address => {
        if offset <= address < offset + size { u8(0) } else { chip.buffer[address] }
      })

      Chip { ..chip, buffer }
    }
  }
}

// Copies into scratch a byte at a time, from the lowest up.
pub spec fn copied(chip: Chip, from: Place, to: Size, size: Int) -> Chip {
  claim result.buffer == chip.buffer and result.scratch.size == chip.scratch.size

  if size <= 0 { return chip }
  before = copied(chip, from, to, size - 1)
  if to + size > before.scratch.size { return before }
  byte = area_of(before, from.area).get(from.offset + size - 1) else 0
  Chip { ..before, scratch: before.scratch.with_item_at(to + size - 1, byte) }
}

// Unless a step reads first, it may have written anything at its outputs before it reads. What
// `code` gives for no inputs stands for that.
pub spec fn inputs_seen(
  message: Message,
  plan: Plan,
  code: Code,
  chip: Chip,
  step: Step,
  sources: [Place],
) -> [List<u8>] {
  spoiled = Chip { ..chip, buffer: with_results(message, plan, code, step, [], chip.buffer) }
  seen = if step.reads_first { chip } else { spoiled }
  range_list(0, min(sources.size, step.inputs.size)).map(at => {
    size = rules.size_of(message, step.inputs[at])
    bytes_at(area_of(seen, sources[at].area), sources[at].offset, size)
  })
}

pub spec fn with_results(
  message: Message,
  plan: Plan,
  code: Code,
  step: Step,
  inputs: [List<u8>],
  buffer: [u8],
) -> [u8] {
  range_list(0, buffer.size).map(address => match rules.output_at(message, plan, step, address) {
    some(field) => code.byte(field, address - plan.offsets[field], inputs)
    none => buffer[address]
  })
}

pub spec fn area_of(chip: Chip, area: Area) -> [u8] {
  if area is :buffer { chip.buffer } else { chip.scratch }
}

pub spec fn bytes_at(bytes: [u8], offset: Int, size: Int) -> [u8] {
  range_list(offset, offset + size).map(address => bytes.get(address) else 0)
}
