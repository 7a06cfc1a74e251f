// Follows a plan byte by byte, and tracks whose byte is at each address instead of its value. So a
// plan that passes is safe for every request, whatever the steps compute.
import ./message { FieldId, Message }
import ./plan { Action, Place, Plan }

pub table Flaw  | description: Str {
  pin_moved     | "a pinned field has moved"
  out_of_bounds | "it goes outside the reply, the buffer or the scratch space"
  input_lost    | "a field isn't intact where it's read"
  wrong_steps   | "it doesn't run each step once, with all of its inputs"
  reply_damaged | "a reply field is overwritten, or a gap isn't cleared"
  reply_differs | "the reply differs from the two-buffer reply"
}

type Content = junk | zero | byte_of(FieldId, index: Int)

// The scratch space has exactly the size that the plan reports.
type Memory { buffer: List<Content>, scratch: List<Content> }

pub fn check(message: Message, plan: Plan) {
  check_layout(message, plan)
  var memory = Memory.holding_request(message, plan)
  var has_run = List.filled(message.steps.size, false)
  for action in plan.actions {
    memory.perform(message, plan, action)
    if action is :run(step, _) {
      if has_run[step] { fail Flaw.wrong_steps }
      has_run[step] = true
    }
  }

  if has_run.has(false) { fail Flaw.wrong_steps }
  memory.check_reply(message, plan)
}

fn check_layout(message: Message, plan: Plan) {
  if plan.reply_size > message.max_reply { fail Flaw.out_of_bounds }
  if plan.offsets.size != message.reply.size { fail Flaw.out_of_bounds }
  for index, field in message.reply {
    if plan.offsets[index] + field.size > plan.reply_size { fail Flaw.out_of_bounds }
    if field.pin is some(pin) and plan.offsets[index] != pin { fail Flaw.pin_moved }
  }
}

fn Memory.holding_request(message: Message, plan: Plan) -> Memory {
  var memory = Memory {
    buffer: List.filled(max(message.request_size(), plan.reply_size), Content.junk),
    scratch: List.filled(plan.scratch_size, Content.junk),
  }

  for index, field in message.request {
    write(edit memory.buffer, field.offset, field.size, :request(index))
  }

  memory
}

fn Memory.perform(edit self, message: Message, plan: Plan, action: Action) {
  match action {
    :save(field, from, to) => {
      @read(message, from, :request(field))
      write(edit @scratch, to, message.request[field].size, :request(field))
    }
    :run(index, sources) => {
      step = message.steps[index]
      if sources.size != step.inputs.size { fail Flaw.wrong_steps }

      // Unless it reads first, a step may have written all of its results before its first read.
      if not step.reads_first { @write_outputs(message, plan, step.outputs) }
      for at, input in step.inputs { @read(message, sources[at], input) }
      if step.reads_first { @write_outputs(message, plan, step.outputs) }
    }
    :zero(offset, size) => {
      if offset + size > plan.reply_size { fail Flaw.out_of_bounds }
      @buffer[offset..offset + size].fill(:zero)
    }
  }
}

fn Memory.write_outputs(edit self, message: Message, plan: Plan, outputs: [Size]) {
  for field in outputs {
    write(edit @buffer, plan.offsets[field], message.reply[field].size, :reply(field))
  }
}

fn Memory.read(self, message: Message, place: Place, id: FieldId) {
  cells = if place.area is :buffer { @buffer } else { @scratch }
  size = message.size_of(id)
  if place.offset + size > cells.size { fail Flaw.out_of_bounds }
  if not holds(cells[place.offset..place.offset + size], id) { fail Flaw.input_lost }
}

fn Memory.check_reply(self, message: Message, plan: Plan) {
  reply = @buffer[..plan.reply_size]
  for index, field in message.reply {
    offset = plan.offsets[index]
    if not holds(reply[offset..offset + field.size], :reply(index)) { fail Flaw.reply_damaged }
  }

  padding = plan.reply_size - message.reply.sum(field => Int(field.size))
  if reply.count(content => content is :zero) != padding { fail Flaw.reply_damaged }
}

fn holds(cells: [Content], id: FieldId) -> Bool {
  for index, content in cells {
    if content != :byte_of(id, index) { return false }
  }

  true
}

fn write(edit cells: [Content], offset: Size, size: Size, id: FieldId) {
  if offset + size > cells.size { fail Flaw.out_of_bounds }
  for index in 0..size { cells[offset + index] = :byte_of(id, index) }
}
