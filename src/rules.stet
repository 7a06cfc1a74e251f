// What makes a plan safe, stated for the prover. None of this is built into the program.
import ./message { FieldId, Message }
import ./plan { Action, Area, Place, Plan }

pub spec fn keeps_pins(message: Message, plan: Plan) -> Bool {
  plan.offsets.size == message.reply.size and every index, field in message.reply {
    if field.pin is some(pin) { plan.offsets[index] == pin }
  }
}

pub spec fn fits_reply(message: Message, plan: Plan) -> Bool {
  plan.reply_size <= message.max_reply <= message.buffer_size
    and plan.offsets.size == message.reply.size
    and every index, field in message.reply { plan.offsets[index] + field.size <= plan.reply_size }
}

// All that the action reads or writes is in the chip's buffer, or in the scratch that's reported.
pub spec fn stays_inside(message: Message, plan: Plan, action: Action) -> Bool {
  match action {
    :save(field, from, to) => {
      field < message.request.size
        and is_inside(message, plan, from, message.request[field].size)
        and to + message.request[field].size <= plan.scratch_size
    }
    :run(index, sources) => {
      step = message.steps.get(index) else return false
      sources.size == step.inputs.size
        and (every at, input in step.inputs {
          is_inside(message, plan, sources[at], size_of(message, input))
        })
        and every field in step.outputs {
          field < plan.offsets.size
            and plan.offsets[field] + size_of(message, :reply(field)) <= message.buffer_size
        }
    }
    :zero(offset, size) => offset + size <= message.buffer_size
  }
}

pub spec fn is_inside(message: Message, plan: Plan, place: Place, size: Int) -> Bool {
  place.offset + size <= if place.area is :buffer { message.buffer_size } else { plan.scratch_size }
}

pub spec fn size_of(message: Message, id: FieldId) -> Int {
  match id {
    :request(field) => message.request.get(field)?.size else 0
    :reply(field) => message.reply.get(field)?.size else 0
  }
}

// If the action runs a step after `done`, each request field that it reads is intact at its source.
pub spec fn loses_no_input(message: Message, plan: Plan, done: [Action], action: Action) -> Bool {
  :run(index, sources) = action else return true
  step = message.steps.get(index) else return false
  sources.size == step.inputs.size and every at, input in step.inputs {
    if input is :request(field) { is_intact(message, plan, done, index, field, sources[at]) }
  }
}

pub spec fn is_intact(
  message: Message,
  plan: Plan,
  done: [Action],
  step: Size,
  field: Size,
  source: Place,
) -> Bool {
  step < message.steps.size
    and field < message.request.size
    and every address in source.offset..source.offset + message.request[field].size {
      origin(message, plan, done, source.area, address)
          == message.request[field].offset + address - source.offset
        and (message.steps[step].reads_first
          or source.area is :scratch
          or not is_written(message, plan, step, address))
    }
}

// Returns the offset in the request of the byte that an address holds after the actions, or -1 if
// it holds something else.
pub spec fn origin(message: Message, plan: Plan, done: [Action], area: Area, address: Int) -> Int {
  decreases (done.size, max(address, 0))

  last = done.last() else return if area is :buffer { address } else { -1 }
  before = done[..done.size - 1]
  match last {
    :save(field, from, to)
        if area is :scratch
          and field < message.request.size
          and to <= address < to + message.request[field].size => {
      // A copy goes from the lowest byte up, so it may have replaced this byte's source already.
      source = from.offset + address - to
      if from.area is :scratch and to <= source < address {
        origin(message, plan, done, :scratch, source)
      } else {
        origin(message, plan, before, from.area, source)
      }
    }
    :run(step, _) if area is :buffer and is_written(message, plan, step, address) => -1
    :zero(offset, size) if area is :buffer and offset <= address < offset + size => -1
    else => origin(message, plan, before, area, address)
  }
}

pub spec fn is_written(message: Message, plan: Plan, step: Size, address: Int) -> Bool {
  step < message.steps.size
    and any field in message.steps[step].outputs { covers(message, plan, field, address) }
}

pub spec fn covers(message: Message, plan: Plan, field: Size, address: Int) -> Bool {
  field < min(plan.offsets.size, message.reply.size)
    and plan.offsets[field] <= address < plan.offsets[field] + message.reply[field].size
}

pub spec fn is_safe(message: Message, plan: Plan) -> Bool {
  keeps_pins(message, plan) and fits_reply(message, plan) and every at, action in plan.actions {
    stays_inside(message, plan, action)
      and loses_no_input(message, plan, plan.actions[..at], action)
  }
}
