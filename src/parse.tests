import random

const header = "buffer 16\nmessage m\nrequest a 4\nreply x 4\n"

// Returns what's wrong with the lines that follow a valid header of four lines.
fn mistake_in(lines: Str) -> Text {
  _ = messages(header + lines) catch e { return "{e.line}: {e.reason}" }
  "none"
}

test "every kind of line is read" {
  source = """
    buffer 0x20  # a comment

    message pay
      max_reply 12
      request amount 6
      request nonce 4 at 8
      request pin 2
      reply status 2 at 0
      reply mac 8
      step verify: pin -> status
      step sign reads_first after verify: amount nonce status -> mac
    message ping
    """
  [pay, ping] = messages(source) else panic("expected two messages")
  expect (pay.name, pay.buffer_size, pay.max_reply) == ("pay", 32, 12)
  expect pay.request.map(field => (field.offset, field.size)) == [(0, 6), (8, 4), (12, 2)]
  expect pay.reply[0] == ReplyField { name: "status", size: 2, pin: 0 } and pay.reply[1].pin is none
  expect not pay.steps[0].reads_first
  expect pay.steps[1] == Step {
    name: "sign",
    inputs: [:request(0), :request(1), :reply(0)],
    outputs: [:reply(1)],
    reads_first: true,
    after: [0],
  }

  expect ping.max_reply == 32 and ping.steps.is_empty()
}

test "a step may have no outputs, and no inputs either" {
  [read] = messages(header + "step s: a -> x\nstep t: a x ->\nstep u:->") else panic("one message")
  expect read.steps.map(step => (step.inputs.size, step.outputs.size)) == [(1, 1), (2, 0), (0, 0)]
}

test "a file from Windows is read" {
  expect messages("\u{feff}buffer 1\r\nmessage m\r\nreply x 1\r\nstep s:->x\r\n").size == 1
}

test "the buffer and a message come first" {
  expect messages("") fails BadLine { line: 1, reason: "expected a message" }
  expect messages("message m") fails BadLine { line: 1, reason: "expected `buffer SIZE` first" }
  expect messages("buffer 1\nreply x 1") fails BadLine {
    line: 2,
    reason: "expected `message NAME` first",
  }

  expect messages([0xff]) fails BadLine { line: 1, reason: "the line isn't UTF-8" }
}

test "a bad field or limit is refused" {
  expect mistake_in("reply y") == "5: expected `reply NAME SIZE [at OFFSET]`"
  expect mistake_in("reply y 0") == "5: expected a size from 1 to 1048576, but found `0`"
  expect mistake_in("reply y 1 at -1") == "5: expected an offset from 0 to 1048576, but found `-1`"
  expect mistake_in("reply y 1048577").starts_with("5: expected a size")
  expect mistake_in("reply y 99999999999999999999999").starts_with("5: expected a size")
  expect mistake_in("reply a 1") == "5: the name `a` is already used"
  expect mistake_in("reply y, 1").starts_with("5: a name can only have")
  expect mistake_in("request b 1 at 3")
    == "5: `b` starts before the end of the previous request field"
  expect mistake_in("request b 13") == "5: `b` goes past the end of the buffer"
  expect mistake_in("request b 12\nstep s: b -> x") == "none"
  expect mistake_in("buffer 8") == "5: the buffer's size is given twice"
  expect mistake_in("max_reply 17") == "5: max_reply is larger than the buffer"
  expect mistake_in("max_reply 8\nmax_reply 8") == "6: max_reply is given twice"
  expect mistake_in("message m") == "5: the name `m` is already used"
  expect mistake_in("field y 1").ends_with("but found `field`")
}

test "a bad step is refused" {
  form = "5: expected `step NAME [reads_first] [after STEP...]: INPUT... -> OUTPUT...`"
  expect mistake_in(each("step s a -> x", "step s: a x", "step s t: a -> x")) == form
  expect mistake_in("step s: b -> x") == "5: no field named `b` is listed above"
  expect mistake_in("step s: a a -> x") == "5: `a` is listed twice"
  expect mistake_in("step s: x -> x") == "5: `x` is read before the step that writes it"
  expect mistake_in("step s: -> a") == "5: `a` isn't a reply field or a working value"
  expect mistake_in("step s: -> x x") == "5: `x` is written twice"
  expect mistake_in("step s: -> x\nstep t: -> x") == "6: `x` is written twice"
  expect mistake_in("reply y 1\nstep s: -> x\nstep s: -> y") == "7: the name `s` is already used"
  expect mistake_in("") == "2: no step writes `x`"
}

test "`after` names different steps that are listed above it, in the same message" {
  first = "step s: -> x\n"
  expect mistake_in(first + "step t after t: ->") == "6: no step named `t` is listed above"
  expect mistake_in(first + "step t after x: ->") == "6: no step named `x` is listed above"
  expect mistake_in(first + "step t after s s: ->") == "6: `s` is listed twice"
  expect mistake_in(first + "message n\nstep t after s: ->").starts_with("7: no step named `s`")
  expect mistake_in(first + "step t after s reads_first: ->").starts_with("6: no step named")
  head = each("t after", "t reads_first after", "t before s", "after s", "")
  expect mistake_in(first + "step {head}: ->").starts_with("6: expected `step NAME")
}

test "a step may be named `after` or `reads_first`" {
  lines = "step after: -> x\nstep reads_first after after: ->\nstep s after reads_first after: ->"
  [read] = messages(header + lines) else panic("expected one message")
  expect read.steps.map(step => copy step.after) == [[], [0], [1, 0]]
  expect not read.steps.any(step => step.reads_first)
}

test "a bad working value is refused" {
  expect mistake_in(each("temp k", "temp k 1 at 0")) == "5: expected `temp NAME SIZE`"
  expect mistake_in("temp k {each(0, 1048577)}").starts_with("5: expected a size")
  expect mistake_in("temp k- 1").starts_with("5: a name can only have")
  expect mistake_in("temp x 1") == "5: the name `x` is already used"
  expect mistake_in("temp k 1\nreply k 1") == "6: the name `k` is already used"
  expect mistake_in("step s: -> k x\ntemp k 1") == "5: no field named `k` is listed above"
  expect mistake_in("temp k 1\nstep s: k -> k") == "6: `k` is read before the step that writes it"
  expect mistake_in("temp k 1\nstep s: -> k k") == "6: `k` is written twice"
  expect mistake_in("temp k 1\nstep s: -> k\nstep t: -> k") == "7: `k` is written twice"
  expect mistake_in("temp session_key 1\nstep s: -> x") == "2: no step writes `session_key`"
}

test "each message's working values may add up to 1,048,576 bytes, whatever the buffer's size" {
  full = "temp k 1048575\ntemp l 1\nstep s: -> k x l\n"
  expect mistake_in(full + "message n\ntemp k 1048576\nstep s: -> k") == "none"
  expect mistake_in(full + "temp m 1") == "8: the working values add up to more than 1048576 bytes"
}

test "`secret` comes last, and only on a request line" {
  expect mistake_in("request b 4 {each("secret at 4", "secret secret", "at 4 secret 1", "hidden")}")
    == "5: expected `request NAME SIZE [at OFFSET] [secret]`"
  expect mistake_in("request b secret").starts_with("5: expected a size")
  expect mistake_in("request b 4 at secret").starts_with("5: expected an offset")
  expect mistake_in("reply y 4 {each("secret", "at 4 secret")}")
    == "5: expected `reply NAME SIZE [at OFFSET]`"
  expect mistake_in("temp k 4 secret") == "5: expected `temp NAME SIZE`"
}

test "a field may be named `secret`, whether or not it is one" {
  mark = each("", " secret")
  [read] = messages(header + "request secret 4{mark}\nstep secret: secret -> x")
    else panic("expected one message")
  expect read.request[1]
    == RequestField { name: "secret", size: 4, offset: 4, is_secret: mark != "" }
}

// The proofs start from a Message, so they can't see a size, a pin or an input that's misread.
test "a generated description is read as it was written" (seed: u64) {
  var rng = random.new(seed), source = "buffer 100000\nmessage m\n", end = 0
  var request = List<RequestField>(), reply = List<ReplyField>(), steps = List<Step>()
  var temps = List<Temp>(), readable = List<(Text, FieldId)>()
  for index in 0..rng.below(80) {
    (gap, size) = (rng.below(2) * rng.below(300), rng.between(1, 300))
    is_secret = rng.chance(0.3)
    source.add("request in{index} {size}{if gap > 0 { " at {end + gap}" } else { "" }}")
    source.add(if is_secret { " secret\n" } else { "\n" })
    request.push(RequestField { name: "in{index}", size, offset: end + gap, is_secret })
    readable.push(("in{index}", :request(index)))
    end += gap + size
  }

  for index in 0..rng.below(80) {
    inputs = rng.sample(readable, rng.between(0, min(readable.size, 5)))
    first_output = readable.size
    for _ in 0..rng.between(0, 3) {
      field = reply.size
      size = rng.between(1, 300)
      pin: Offset? = if rng.chance(0.5) { rng.below(100_000) } else { none }
      source.add(
        "reply out{field} {size}{if pin is some(at) { " at 0x{at.hex(1)}" } else { "" }}\n"
      )
      reply.push(ReplyField { name: "out{field}", size, pin })
      readable.push(("out{field}", :reply(field)))
    }

    for _ in 0..rng.below(3) {
      temp = Temp { name: "key{temps.size}", size: rng.between(1, 300) }
      source.add("temp {temp.name} {temp.size}\n")
      readable.push((temp.name, :temp(temps.size)))
      temps.push(temp)
    }

    outputs = rng.sample(readable[first_output..], readable.size - first_output)
    reads_first = rng.chance(0.5)
    source.add("step s{index}{if reads_first { " reads_first" } else { "" }}")
    after = rng.sample(List<Size>.filled_by(index, step => step), min(index, rng.below(3)))
    if not after.is_empty() {
      source.add(" after {after.map(step => "s{step}").join(" ")}")
    }

    source.add(":")
    for (name, _) in inputs { source.add(" {name}") }
    source.add(" -> {outputs.map(output => copy output.0).join(" ")}\n")
    steps.push(Step {
      name: "s{index}",
      inputs: inputs.map(input => input.1),
      outputs: outputs.map(output => output.1),
      reads_first,
      after,
    })
  }

  [read] = messages(source) else panic("expected one message")
  expect read.request == request
    and read.reply == reply
    and read.temps == temps
    and read.steps == steps
}
