// What makes a plan safe, stated for the prover. None of this is built into the program.
import ./message { FieldId, Message, RequestField, Step }
import ./plan { Action, Area, Place, Plan }

pub spec fn is_safe(message: Message, plan: Plan) -> Bool {
  keeps_pins(message, plan)
    and fits_reply(message, plan)
    and keeps_fields_apart(message, plan)
    and runs_each_step_once(message, plan)
    and ends_with_reply(message, plan)
    and wipes_scratch(message, plan)
    and wipes_secrets(message, plan)
    and keeps_results_off_secrets(message, plan.actions)
    and every at, action in plan.actions {
      stays_inside(message, plan, action)
        and waits_its_turn(message, plan.actions[..at], action)
        and keeps_temps_in_scratch(message, action)
        and keeps_outputs_apart(message, action)
        and loses_no_input(message, plan.actions[..at], action)
    }
}

pub spec fn keeps_pins(message: Message, plan: Plan) -> Bool {
  plan.offsets.size == message.reply.size and every index, field in message.reply {
    if field.pin is some(pin) { plan.offsets[index] == pin }
  }
}

pub spec fn fits_reply(message: Message, plan: Plan) -> Bool {
  plan.reply_size <= message.max_reply <= message.buffer_size
    and plan.offsets.size == message.reply.size
    and every index, field in message.reply { plan.offsets[index] + field.size <= plan.reply_size }
}

pub spec fn keeps_fields_apart(message: Message, plan: Plan) -> Bool {
  every field in 0..message.reply.size {
    every earlier in 0..field { are_apart(message, plan, earlier, field) }
  }
}

pub spec fn are_apart(message: Message, plan: Plan, a: Size, b: Size) -> Bool {
  max(a, b) < min(plan.offsets.size, message.reply.size)
    and (plan.offsets[a] + message.reply[a].size <= plan.offsets[b]
      or plan.offsets[b] + message.reply[b].size <= plan.offsets[a])
}

pub spec fn runs_each_step_once(message: Message, plan: Plan) -> Bool {
  every step in 0..message.steps.size { run_count(plan.actions, step) == 1 }
}

pub spec fn run_count(actions: [Action], step: Int) -> Int {
  actions.count(action => action is :run(index, _, _) and index == step)
}

// If the action runs a step, the steps that it's `after` are among those that are done.
pub spec fn waits_its_turn(message: Message, done: [Action], action: Action) -> Bool {
  :run(index, _, _) = action else return true
  step = message.steps.get(index) else return false
  every awaited in step.after { run_count(done, awaited) == 1 }
}

// All that the action reads or writes is in the chip's buffer, or in the scratch that's reported.
pub spec fn stays_inside(message: Message, plan: Plan, action: Action) -> Bool {
  match action {
    :copy_to_scratch(id, from, to) => {
      size = size_of(message, id)
      size > 0 and is_inside(message, plan, from, size) and to + size <= plan.scratch_size
    }
    :run(index, sources, targets) => {
      step = message.steps.get(index) else return false
      sources.size == step.inputs.size
        and (every at, input in step.inputs {
          is_inside(message, plan, sources[at], size_of(message, input))
        })
        and targets.size == step.outputs.size
        and every at, output in step.outputs {
          is_inside(message, plan, targets[at], size_of(message, output))
        }
    }
    :zero(place, size) => is_inside(message, plan, place, size)
  }
}

pub spec fn is_inside(message: Message, plan: Plan, place: Place, size: Int) -> Bool {
  place.offset + size <= if place.area is :buffer { message.buffer_size } else { plan.scratch_size }
}

pub spec fn size_of(message: Message, id: FieldId) -> Int {
  match id {
    :request(field) => message.request.get(field)?.size else 0
    :reply(field) => message.reply.get(field)?.size else 0
    :temp(temp) => message.temps.get(temp)?.size else 0
  }
}

// If the action runs a step, the working values that it writes go to scratch.
pub spec fn keeps_temps_in_scratch(message: Message, action: Action) -> Bool {
  :run(index, _, targets) = action else return true
  step = message.steps.get(index) else return false
  targets.size == step.outputs.size and every at, output in step.outputs {
    if output is :temp(_) { targets[at].area is :scratch }
  }
}

// If the action runs a step, each byte of each target belongs to that output and to no other.
pub spec fn keeps_outputs_apart(message: Message, action: Action) -> Bool {
  :run(index, _, targets) = action else return true
  step = message.steps.get(index) else return false
  targets.size == step.outputs.size and every at, target in targets {
    every address in target.offset..target.offset + size_of(message, step.outputs[at]) {
      output_at(message, step, targets, target.area, address) == at
    }
  }
}

// If the action runs a step after `done`, each field that it reads is intact at its source. That
// goes for the reply fields and working values of other steps too, so those have run.
pub spec fn loses_no_input(message: Message, done: [Action], action: Action) -> Bool {
  :run(index, sources, targets) = action else return true
  step = message.steps.get(index) else return false
  sources.size == step.inputs.size and every at, input in step.inputs {
    is_intact(message, done, step, targets, input, sources[at])
  }
}

pub spec fn is_intact(
  message: Message,
  done: [Action],
  reader: Step,
  targets: [Place],
  input: FieldId,
  source: Place,
) -> Bool {
  every address in source.offset..source.offset + size_of(message, input) {
    origin(message, done, source.area, address) == byte_of(message, input, address - source.offset)
      and ((reader.reads_first and source.area is :buffer)
        or output_at(message, reader, targets, source.area, address) is none)
  }
}

// Once the work is done, each reply field is intact, and the rest of the reply is zero.
pub spec fn ends_with_reply(message: Message, plan: Plan) -> Bool {
  every address in 0..plan.reply_size {
    is_reply_byte(message, plan, address, origin(message, plan.actions, :buffer, address))
  }
}

// Once the work is done, a message with working values has only zeros in scratch.
pub spec fn wipes_scratch(message: Message, plan: Plan) -> Bool {
  message.temps.size == 0 or every address in 0..plan.scratch_size {
    origin(message, plan.actions, :scratch, address) is :zero
  }
}

// Whenever the plan saves, moves or runs anything, and when it ends, no byte is left of a secret
// that no step has yet to read.
pub spec fn wipes_secrets(message: Message, plan: Plan) -> Bool {
  every count in 0..=plan.actions.size {
    plan.actions.get(count) is some(:zero(_, _)) or has_no_spent_secret(message, plan, count)
  }
}

pub spec fn has_no_spent_secret(message: Message, plan: Plan, count: Int) -> Bool {
  0 <= count <= plan.actions.size and every index, field in message.request {
    if field.is_secret and is_spent(message, plan.actions, count, index) {
      is_gone(message, plan.actions[..count], field)
    }
  }
}

// After the first `count` actions, no step reads the request field.
pub spec fn is_spent(message: Message, actions: [Action], count: Int, field: Size) -> Bool {
  every at, action in actions { at < count or not reads(message, action, field) }
}

pub spec fn reads(message: Message, action: Action, field: Size) -> Bool {
  :run(index, _, _) = action else return false
  message.steps.get(index) is some(step) and step.inputs.has(:request(field))
}

pub spec fn is_gone(message: Message, done: [Action], field: RequestField) -> Bool {
  every address: Int {
    not is_part_of(origin(message, done, :buffer, address), field)
      and not is_part_of(origin(message, done, :scratch, address), field)
  }
}

pub spec fn is_part_of(byte: Origin, field: RequestField) -> Bool {
  byte is :request(address) and field.offset <= address < field.offset + field.size
}

// No step's result goes over a byte of a secret in scratch, where it could hide that byte from a
// wipe without replacing it.
pub spec fn keeps_results_off_secrets(message: Message, actions: [Action]) -> Bool {
  every at, action in actions { covers_no_secret(message, actions[..at], action) }
}

pub spec fn covers_no_secret(message: Message, done: [Action], action: Action) -> Bool {
  :run(index, _, targets) = action else return true
  step = message.steps.get(index) else return false
  every address: Int {
    output_at(message, step, targets, :scratch, address) is none
      or not is_secret(message, origin(message, done, :scratch, address))
  }
}

pub spec fn is_secret(message: Message, byte: Origin) -> Bool {
  any field in message.request { field.is_secret and is_part_of(byte, field) }
}

pub spec fn is_reply_byte(message: Message, plan: Plan, address: Int, byte: Origin) -> Bool {
  match byte {
    :result(:reply(field), index) => {
      covers(message, plan, field, address) and index == address - plan.offsets[field]
    }
    :zero => every field in 0..message.reply.size { not covers(message, plan, field, address) }
    else => false
  }
}

// Where a byte came from. `request` has the address that it was at when the request arrived.
pub spec type Origin = request(address: Int) | result(id: FieldId, index: Int) | zero | junk

pub spec fn byte_of(message: Message, id: FieldId, index: Int) -> Origin {
  match id {
    :request(field) => :request((message.request.get(field)?.offset else 0) + index)
    else => :result(id, index)
  }
}

// Returns the origin of the byte that an address holds after the actions.
pub spec fn origin(message: Message, done: [Action], area: Area, address: Int) -> Origin {
  decreases (done.size, max(address, 0))

  last = done.last() else return if area is :buffer { :request(address) } else { :junk }
  before = done[..done.size - 1]
  match last {
    :copy_to_scratch(id, from, to)
        if area is :scratch and to <= address < to + size_of(message, id) => {
      // A copy goes from the lowest byte up, so it may have replaced this byte's source already.
      source = from.offset + address - to
      if from.area is :scratch and to <= source < address {
        origin(message, done, :scratch, source)
      } else {
        origin(message, before, from.area, source)
      }
    }
    :run(index, _, targets)
        if message.steps.get(index) is some(step)
          and output_at(message, step, targets, area, address) is some(at) => {
      :result(step.outputs[at], address - targets[at].offset)
    }
    :zero(place, size) if includes(place, size, area, address) => :zero
    else => origin(message, before, area, address)
  }
}

// Returns the position of the step's last output whose target has the address, if there is one.
pub spec fn output_at(
  message: Message,
  step: Step,
  targets: [Place],
  area: Area,
  address: Int,
) -> Int? {
  claim if result is some(at) {
    0 <= at < min(targets.size, step.outputs.size)
      and includes(targets[at], size_of(message, step.outputs[at]), area, address)
  }

  last = try targets.last()
  at = targets.size - 1
  if at < step.outputs.size and includes(last, size_of(message, step.outputs[at]), area, address) {
    return at
  }

  output_at(message, step, targets[..at], area, address)
}

pub spec fn includes(place: Place, size: Int, area: Area, address: Int) -> Bool {
  place.area == area and place.offset <= address < place.offset + size
}

pub spec fn covers(message: Message, plan: Plan, field: Int, address: Int) -> Bool {
  0 <= field < min(plan.offsets.size, message.reply.size)
    and plan.offsets[field] <= address < plan.offsets[field] + message.reply[field].size
}

// At no point in a safe plan does the buffer hold a byte of a working value.
pub proof fn no_temp_reaches_buffer(message: Message, plan: Plan, count: Int, address: Int) {
  require is_safe(message, plan), 0 <= count <= plan.actions.size
  claim origin(message, plan.actions[..count], :buffer, address) is not :result(:temp(_), _)

  if count > 0 { no_temp_reaches_buffer(message, plan, count - 1, address) }
}

// Returns the origin of a byte in scratch after the actions, if no step writes anything there.
pub spec fn unfilled_origin(message: Message, done: [Action], address: Int) -> Origin {
  decreases (done.size, max(address, 0))

  last = done.last() else return :junk
  before = done[..done.size - 1]
  match last {
    :copy_to_scratch(id, from, to) if to <= address < to + size_of(message, id) => {
      source = from.offset + address - to
      if from.area is :buffer { return origin(message, before, :buffer, source) }
      unfilled_origin(message, if to <= source < address { done } else { before }, source)
    }
    :zero(place, size) if includes(place, size, :scratch, address) => :zero
    else => unfilled_origin(message, before, address)
  }
}

// Once a secret's wipe is done, none of it is in scratch, even if no step fills its working values.
pub proof fn no_secret_outlives_wipe(
  message: Message,
  plan: Plan,
  count: Int,
  secret: Size,
  address: Int,
) {
  require is_safe(message, plan), secret < message.request.size, message.request[secret].is_secret
  require 0 <= count <= plan.actions.size, is_spent(message, plan.actions, count, secret)
  require plan.actions.get(count) is not some(:zero(_, _))
  claim not is_part_of(
    unfilled_origin(message, plan.actions[..count], address),
    message.request[secret],
  )

  filling_hides_no_secret(message, plan.actions, count, address)
}

proof fn filling_hides_no_secret(message: Message, actions: [Action], count: Int, address: Int) {
  require keeps_results_off_secrets(message, actions), 0 <= count <= actions.size
  decreases (count, max(address, 0))

  spec byte = unfilled_origin(message, actions[..count], address)
  claim if is_secret(message, byte) { origin(message, actions[..count], :scratch, address) == byte }

  if count > 0 {
    filling_hides_no_secret(message, actions, count - 1, address)
    if actions[count - 1] is :copy_to_scratch(_, from, to) {
      source = from.offset + address - to
      filling_hides_no_secret(message, actions, count - 1, source)
      if to <= source < address { filling_hides_no_secret(message, actions, count, source) }
    }
  }
}
