// Follows a plan byte by byte, and tracks whose byte is at each address instead of its value. So a
// plan that passes is safe for every request, whatever the steps compute.
import ./message { FieldId, Message, RequestField, Step }
import ./plan { Action, Area, Place, Plan }
import ./rules
import ./wipe

part audit_secrets, proofs/audit_secrets

pub table Flaw  | description: Str {
  pin_moved     | "a pinned field has moved"
  out_of_bounds | "it goes outside the reply, the buffer or the scratch space"
  input_lost    | "a field isn't intact where it's read"
  move_overlaps | "a move goes up over bytes that it has yet to copy"
  wrong_steps   | "it doesn't run each step once, with all of its inputs and outputs"
  too_early     | "a step runs before one that it's after"
  outputs_clash | "two of a step's outputs overlap"
  temp_exposed  | "a working value is put in the buffer, or the scratch space isn't wiped"
  secret_left   | "a secret isn't wiped as soon as it's been used"
  reply_damaged | "a reply field is overwritten, or a gap isn't cleared"
  reply_differs | "the reply differs from the two-buffer reply"
}

type Content = junk | zero | byte_of(FieldId, index: Int)

// The scratch space has exactly the size that the plan reports.
type Memory { buffer: List<Content>, scratch: List<Content> }

// A cell that's labeled as a field's byte, or as zero, really has that byte.
spec fn is_true(message: Message, done: [Action], area: Area, cells: [Content]) -> Bool {
  every address, content in cells {
    content is :junk or rules.origin(message, done, area, address) == meaning(message, content)
  }
}

// Junk in scratch has never been written, so it's no part of the request.
spec fn is_junk_unwritten(message: Message, done: [Action], scratch: [Content]) -> Bool {
  every address, content in scratch {
    if content is :junk { rules.origin(message, done, :scratch, address) is :junk }
  }
}

spec fn meaning(message: Message, content: Content) -> rules.Origin {
  match content {
    :junk => :junk
    :zero => :zero
    :byte_of(id, index) => rules.byte_of(message, id, index)
  }
}

spec fn Memory.follows(self, message: Message, plan: Plan, done: [Action]) -> Bool {
  plan.reply_size <= @buffer.size <= message.buffer_size
    and @scratch.size == plan.scratch_size
    and is_true(message, done, :buffer, @buffer)
    and is_true(message, done, :scratch, @scratch)
    and is_junk_unwritten(message, done, @scratch)
}

pub fn check(message: Message, plan: Plan) {
  claim if succeeds { rules.is_safe(message, plan) }

  check_layout(message, plan)
  owners = reply_owners(message, plan)
  var memory = Memory.holding_request(message, plan)
  var has_run = List.filled(message.steps.size, false)
  for at, action in plan.actions {
    // The labels stay true, so a read that finds the right labels finds the field's own bytes.
    invariant memory.follows(message, plan, plan.actions[..at])
    invariant every step, ran in has_run { rules.run_count(plan.actions[..at], step) == Int(ran) }

    memory.perform(message, plan, at)
    if action is :run(step, _, _) {
      if has_run[step] { fail Flaw.wrong_steps }
      if message.steps[step].after.any(awaited => not has_run[awaited]) { fail Flaw.too_early }
      has_run[step] = true
    }
  }

  if has_run.has(false) { fail Flaw.wrong_steps }
  memory.check_reply(message, plan, owners)
  if not message.temps.is_empty() and memory.scratch.any(content => content is not :zero) {
    fail Flaw.temp_exposed
  }

  if message.has_secrets() { check_wipes(message, plan) }
}

fn check_layout(message: Message, plan: Plan) {
  claim if succeeds {
    rules.keeps_pins(message, plan) and rules.fits_reply(message, plan)
  }

  if plan.reply_size > message.max_reply { fail Flaw.out_of_bounds }
  if plan.offsets.size != message.reply.size { fail Flaw.out_of_bounds }
  for index, field in message.reply {
    if plan.offsets[index] + field.size > plan.reply_size { fail Flaw.out_of_bounds }
    if field.pin is some(pin) and plan.offsets[index] != pin { fail Flaw.pin_moved }
  }
}

// Each byte of the reply is marked with whichever of the first `count` fields is there, if any is.
spec fn are_owners(message: Message, plan: Plan, count: Int, owners: [Size?]) -> Bool {
  owners.size == plan.reply_size and every address, owner in owners {
    (if owner is some(field) {
      field < count and rules.covers(message, plan, field, address)
    })
      and every field in 0..count {
        if rules.covers(message, plan, field, address) { owner == field }
      }
  }
}

// Returns the field that each byte of the reply belongs to, or none for a byte in a gap.
fn reply_owners(message: Message, plan: Plan) -> List<Size?> {
  proved require rules.fits_reply(message, plan)
  claim if succeeds { are_owners(message, plan, message.reply.size, result) }
  claim if succeeds { rules.keeps_fields_apart(message, plan) }

  var owners = List<Size?>.filled(plan.reply_size, none)
  for index, field in message.reply {
    invariant are_owners(message, plan, index, owners)

    edit bytes = owners[plan.offsets[index]..][..field.size]
    if bytes.any(owner => owner is not none) { fail Flaw.reply_damaged }
    bytes.fill(index)
  }

  // Two fields that overlapped would both own the byte where the later one starts.
  prove every a in 0..message.reply.size {
    every b in 0..a {
      start = max(plan.offsets[a], plan.offsets[b])
      rules.are_apart(message, plan, b, a) or (owners[start] == a and owners[start] == b)
    }
  }

  owners
}

fn Memory.holding_request(message: Message, plan: Plan) -> Memory {
  proved require rules.fits_reply(message, plan)
  claim if succeeds { result.follows(message, plan, plan.actions[..0]) }

  var buffer = List.filled(max(message.request_size(), plan.reply_size), Content.junk)
  for index, field in message.request {
    write(edit buffer, field.offset, field.size, :request(index))
  }

  Memory { buffer, scratch: List.filled(plan.scratch_size, Content.junk) }
}

fn Memory.perform(edit self, message: Message, plan: Plan, at: Size) {
  require at < plan.actions.size
  proved require @follows(message, plan, plan.actions[..at])
  claim if succeeds { @follows(message, plan, plan.actions[..at + 1]) }
  claim if succeeds { rules.stays_inside(message, plan, plan.actions[at]) }
  claim if succeeds { rules.keeps_temps_in_scratch(message, plan.actions[at]) }
  claim if succeeds { rules.keeps_outputs_apart(message, plan.actions[at]) }
  claim if succeeds {
    rules.loses_no_input(message, plan.actions[..at], plan.actions[at])
  }

  claim if succeeds and plan.actions[at] is :copy_to_scratch(id, _, to) {
    every address in to..to + rules.size_of(message, id) {
      @scratch.get(address) == :byte_of(id, address - to)
    }
  }

  match plan.actions[at] {
    :copy_to_scratch(id, from, to) => {
      size = message.size_of(id)
      if from.area is :scratch and from.offset < to < from.offset + size { fail Flaw.move_overlaps }
      if not @has(message, from, id) { fail Flaw.input_lost }
      write(edit @scratch, to, size, id)
    }
    :run(index, sources, targets) => {
      step = message.steps[index]
      if sources.size != step.inputs.size { fail Flaw.wrong_steps }
      if targets.size != step.outputs.size { fail Flaw.wrong_steps }

      // A step may have written all of its results before its first read. If it reads first, that
      // goes only for those in scratch.
      write_outputs(edit @scratch, :scratch, message, step, targets)
      if not step.reads_first { write_outputs(edit @buffer, :buffer, message, step, targets) }
      for position, input in step.inputs {
        if not @has(message, sources[position], input) { fail Flaw.input_lost }
      }

      if step.reads_first { write_outputs(edit @buffer, :buffer, message, step, targets) }
      for position, output in step.outputs {
        if output is :temp(_) and targets[position].area is :buffer { fail Flaw.temp_exposed }
        if not @has(message, targets[position], output) { fail Flaw.outputs_clash }
      }
    }
    :zero(place, size) => {
      end = place.offset + size
      if place.area is :buffer {
        if end > @buffer.size { fail Flaw.out_of_bounds }
        @buffer[place.offset..end].fill(:zero)
      } else {
        if end > plan.scratch_size { fail Flaw.out_of_bounds }
        @scratch[place.offset..end].fill(:zero)
      }
    }
  }
}

// Writes those of the step's outputs that go to the area.
fn write_outputs(
  edit cells: [Content],
  area: Area,
  message: Message,
  step: Step,
  targets: [Place],
) {
  require targets.size == step.outputs.size
  claim if succeeds { has_outputs(cells, old cells, area, message, step, targets) }

  for at, target in targets {
    invariant has_outputs(cells, old cells, area, message, step, targets[..at])

    id = step.outputs[at]
    if target.area == area { write(edit cells, target.offset, message.size_of(id), id) }
  }
}

spec fn has_outputs(
  cells: [Content],
  before: [Content],
  area: Area,
  message: Message,
  step: Step,
  targets: [Place],
) -> Bool {
  cells.size == before.size and every address, content in cells {
    content == match rules.output_at(message, step, targets, area, address) {
      some(at) => :byte_of(step.outputs[at], address - targets[at].offset)
      none => before[address]
    }
  }
}

fn Memory.has(self, message: Message, place: Place, id: FieldId) -> Bool {
  cells = if place.area is :buffer { @buffer } else { @scratch }
  holds(cells, place.offset, message.size_of(id), id)
}

fn Memory.check_reply(self, message: Message, plan: Plan, owners: [Size?]) {
  proved require @follows(message, plan, plan.actions)
  proved require are_owners(message, plan, message.reply.size, owners)
  claim if succeeds { rules.ends_with_reply(message, plan) }

  for address, owner in owners {
    expected: Content = match owner {
      some(field) => :byte_of(:reply(field), address - plan.offsets[field])
      none => :zero
    }

    if @buffer[address] != expected { fail Flaw.reply_damaged }
  }
}

fn holds(cells: [Content], offset: Size, size: Size, id: FieldId) -> Bool {
  claim if succeeds and result {
    offset + size <= cells.size and every address in offset..offset + size {
      cells[address] == :byte_of(id, address - offset)
    }
  }

  if offset + size > cells.size { fail Flaw.out_of_bounds }
  for address in offset..offset + size {
    if cells[address] != :byte_of(id, address - offset) { return false }
  }

  true
}

fn write(edit cells: [Content], offset: Size, size: Size, id: FieldId) {
  claim if succeeds {
    offset + size <= cells.size and every address, content in cells {
      content
        == if offset <= address < offset + size {
          :byte_of(id, address - offset)
        } else {
          (old cells)[address]
        }
    }
  }

  if offset + size > cells.size { fail Flaw.out_of_bounds }
  for address in offset..offset + size { cells[address] = :byte_of(id, address - offset) }
}
