// Runs a plan on real bytes in one buffer, and compares the reply with one that's built in a second
// buffer. The planner doesn't have the chip's code, so a hash of its inputs stands in for each
// step.
import random
import ./audit { Flaw }
import ./message { Message, Step }
import ./plan { Place, Plan }

// A wrong byte can match by chance, so one request isn't enough.
const request_count = 4

pub fn check(message: Message, plan: Plan) {
  var rng = random.new(0)
  for _ in 0..request_count {
    request = rng.bytes(message.request_size())
    if in_one_buffer(message, plan, request) != in_two_buffers(message, plan, request) {
      fail Flaw.reply_differs
    }
  }
}

// Runs the steps in the order that they're listed. It uses the plan's layout, but not its actions.
fn in_two_buffers(message: Message, plan: Plan, request: [u8]) -> List<u8> {
  require request.size == message.request_size()

  var reply = List.filled(plan.reply_size, u8(0))
  for index, step in message.steps {
    var stand_in = StandIn.new(index)
    for input in step.inputs {
      size = message.size_of(input)
      match input {
        :request(field) => stand_in.read(request[message.request[field].offset..][..size])
        :reply(field) => stand_in.read(reply[plan.offsets[field]..][..size])
      }
    }

    for output in step.outputs {
      :reply(field) = output else continue
      stand_in.write(edit reply[plan.offsets[field]..][..message.size_of(output)])
    }
  }

  reply
}

fn in_one_buffer(message: Message, plan: Plan, request: [u8]) -> List<u8> {
  var buffer = copy request, scratch = List.filled(plan.scratch_size, u8(0xa5))
  buffer.grow_to(plan.reply_size, 0xa5)
  for action in plan.actions {
    match action {
      // This copies as the chip does, so a move that goes up over itself spoils the field.
      :save(field, from, to) => for at in 0..message.request[field].size {
        source = from.offset + at
        scratch[to + at] = if from.area is :buffer { buffer[source] } else { scratch[source] }
      }
      :run(index, sources, targets) => {
        step = message.steps[index]
        var stand_in = StandIn.new(index)
        if not step.reads_first { stand_in.write_outputs(message, step, targets, edit buffer) }
        for at, source in sources {
          area = if source.area is :buffer { buffer[..] } else { scratch[..] }
          stand_in.read(area[source.offset..][..message.size_of(step.inputs[at])])
        }

        stand_in.write_outputs(message, step, targets, edit buffer)
      }
      :zero(offset, size) => buffer[offset..offset + size].fill(0)
    }
  }

  buffer.truncate(plan.reply_size)
  buffer
}

// Every byte that it writes depends on which step it is, and on every byte that it has read.
type StandIn { state: u64 }

fn StandIn.new(step: Size) -> StandIn { StandIn { state: u64(step) } }

fn StandIn.mix(edit self, byte: u8) {
  product = (@state +% u64(byte) +% 1) *% 0x9e37_79b9_7f4a_7c15
  @state = product ^ (product >> 32)
}

fn StandIn.read(edit self, input: [u8]) {
  for byte in input { @mix(byte) }
}

fn StandIn.write(edit self, edit output: [u8]) {
  for edit byte in output {
    @mix(0)
    byte = u8.wrap(@state)
  }
}

fn StandIn.write_outputs(self, message: Message, step: Step, targets: [Place], edit buffer: [u8]) {
  var stream = copy self
  for at, target in targets {
    stream.write(edit buffer[target.offset..][..message.size_of(step.outputs[at])])
  }
}
