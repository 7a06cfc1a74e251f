// Runs a plan on real bytes in one buffer, and compares the reply with one that's built in a second
// buffer. The planner doesn't have the chip's code, so a hash of its inputs stands in for each
// step.
import random
import ./audit { Flaw }
import ./message { Message, Step }
import ./plan { Area, Place, Plan }

// A wrong byte can match by chance, so one request isn't enough.
const request_count = 4

pub fn check(message: Message, plan: Plan) {
  var rng = random.new(0)
  for _ in 0..request_count {
    request = rng.bytes(message.request_size())
    if in_one_buffer(message, plan, request) != in_two_buffers(message, plan, request) {
      fail Flaw.reply_differs
    }
  }
}

// Runs the steps in the order that they're listed. It uses the plan's layout, but not its actions.
// Each working value has memory of its own.
fn in_two_buffers(message: Message, plan: Plan, request: [u8]) -> List<u8> {
  require request.size == message.request_size()

  var reply = List.filled(plan.reply_size, u8(0))
  var temps = message.temps.map(temp => List.filled(temp.size, u8(0)))
  for index, step in message.steps {
    var stand_in = StandIn.new(index)
    for input in step.inputs {
      size = message.size_of(input)
      match input {
        :request(field) => stand_in.read(request[message.request[field].offset..][..size])
        :reply(field) => stand_in.read(reply[plan.offsets[field]..][..size])
        :temp(temp) => stand_in.read(temps[temp])
      }
    }

    for at, output in step.outputs {
      match output {
        :request(_) => panic("no step writes a request field")
        :reply(field) =>
          stand_in.write(at, edit reply[plan.offsets[field]..][..message.size_of(output)])
        :temp(temp) => stand_in.write(at, edit temps[temp])
      }
    }
  }

  reply
}

fn in_one_buffer(message: Message, plan: Plan, request: [u8]) -> List<u8> {
  var buffer = copy request, scratch = List.filled(plan.scratch_size, u8(0xa5))
  buffer.grow_to(plan.reply_size, 0xa5)
  for action in plan.actions {
    match action {
      // This copies as the chip does, so a move that goes up over itself spoils the field.
      :copy_to_scratch(id, from, to) => for at in 0..message.size_of(id) {
        source = from.offset + at
        scratch[to + at] = if from.area is :buffer { buffer[source] } else { scratch[source] }
      }
      :run(index, sources, targets) => {
        step = message.steps[index]
        var stand_in = StandIn.new(index)
        stand_in.write_outputs(message, step, targets, :scratch, edit scratch)
        if not step.reads_first {
          stand_in.write_outputs(message, step, targets, :buffer, edit buffer)
        }

        for at, source in sources {
          area = if source.area is :buffer { buffer[..] } else { scratch[..] }
          stand_in.read(area[source.offset..][..message.size_of(step.inputs[at])])
        }

        stand_in.write_outputs(message, step, targets, :scratch, edit scratch)
        stand_in.write_outputs(message, step, targets, :buffer, edit buffer)
      }
      :zero(place, size) => {
        edit area = if place.area is :buffer { buffer } else { scratch }
        area[place.offset..][..size].fill(0)
      }
    }
  }

  buffer.truncate(plan.reply_size)
  buffer
}

// Every byte that it writes depends on which step and which output it is, and on every byte that it
// has read.
type StandIn { state: u64 }

fn StandIn.new(step: Size) -> StandIn { StandIn { state: u64(step) } }

fn StandIn.mix(edit self, byte: u8) {
  product = (@state +% u64(byte) +% 1) *% 0x9e37_79b9_7f4a_7c15
  @state = product ^ (product >> 32)
}

fn StandIn.read(edit self, input: [u8]) {
  for byte in input { @mix(byte) }
}

fn StandIn.write(self, position: Size, edit output: [u8]) {
  var stream = StandIn { state: @state +% (u64(position) <<% 32) }
  for edit byte in output {
    stream.mix(0)
    byte = u8.wrap(stream.state)
  }
}

// Writes those of the step's outputs that go to the area.
fn StandIn.write_outputs(
  self,
  message: Message,
  step: Step,
  targets: [Place],
  area: Area,
  edit bytes: [u8],
) {
  for at, target in targets {
    if target.area == area {
      @write(at, edit bytes[target.offset..][..message.size_of(step.outputs[at])])
    }
  }
}
