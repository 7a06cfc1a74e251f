// Messages that are written by hand, with plans for the smaller ones.
import ./message { Message }
import ./plan { Place, Plan, in_buffer, in_scratch }
import ./samples { message_from }

// Each step's result goes over the other's input, and the reply has a gap at byte 2.
pub fn crossed() -> Message {
  message_from(
    7,
    "request a 3; request b 4; reply x 4 at 3; reply y 2 at 0; step s: a -> x; step t: b -> y",
  )
}

pub fn crossed_plan() -> Plan {
  Plan {
    offsets: [3, 0],
    reply_size: 7,
    scratch_size: 3,
    actions: [
      :copy_to_scratch(:request(0), in_buffer(0), 0),
      :run(1, [in_buffer(3)], [in_buffer(0)]),
      :run(0, [in_scratch(0)], [in_buffer(3)]),
      :zero(in_buffer(2), 1),
    ],
  }
}

// The only step has to write over its input, and doesn't read first, so the input has to be saved.
pub fn overwriting_own_input() -> Message {
  message_from(3, "request a 3; reply x 3; step s: a -> x")
}

// Saves the three bytes of `overwriting_own_input`'s input at one offset, and moves them to
// another.
pub fn moving_plan(from: Size, to: Size) -> Plan {
  Plan {
    offsets: [0],
    reply_size: 3,
    scratch_size: max(from, to) + 3,
    actions: [
      :copy_to_scratch(:request(0), in_buffer(0), from),
      :copy_to_scratch(:request(0), in_scratch(from), to),
      :run(0, [in_scratch(to)], [in_buffer(0)]),
    ],
  }
}

// One working value is derived from another, by a step that also needs some room of its own.
pub fn ladder() -> Message {
  message_from(2, """
    request seed 2; temp card 2; temp session 2; temp room 1; reply mac 2
    step first: seed -> card; step second reads_first: card -> session room
    step seal: session -> mac
    """)
}

// It's safe if `card` is at scratch[0..2], and the other two are in the rest of scratch.
pub fn ladder_plan(session: Place = in_scratch(2), room: Place = in_scratch(4)) -> Plan {
  Plan {
    offsets: [0],
    reply_size: 2,
    scratch_size: 5,
    actions: [
      :run(0, [in_buffer(0)], [in_scratch(0)]),
      :run(1, [in_scratch(0)], [session, room]),
      :run(2, [session], [in_buffer(0)]),
      :zero(in_scratch(0), 5),
    ],
  }
}

// Each step can put its result on its own input. Reply line j lists result `j * stride % count`.
// If they're chained, each step also reads the result of the one before.
pub fn in_place_lines(count: Int, stride: Int, chained: Bool = false) -> Text {
  var request = "", reply = "", steps = ""
  for index in 0..count {
    result = index * stride % count
    request.add("request in{index} {in_place_size(index)}\n")
    reply.add("reply out{result} {in_place_size(result)}\n")
    earlier = if chained and index > 0 { " out{index - 1}" } else { "" }
    steps.add("step s{index} reads_first: in{index}{earlier} -> out{index}\n")
  }

  request + reply + steps
}

pub fn in_place_size(index: Int) -> Int { 1 + index * 7 % 16 }

// The sizes and offsets of the free fields in each of `records`.
pub const record_fields: List<(Int, Int)> = [(8, 0), (6, 8), (6, 14)]

// Each record of 22 bytes has three free fields, a spare byte and a pinned tag. Fitting the largest
// fields first puts two of 8 bytes in a record, and then gives up. With `in_place`, each free field
// is made from an input that's just where the field could go.
pub fn records(count: Int, in_place: Bool) -> Text {
  var lines = ""
  for record in 0..count {
    for at, (size, offset) in record_fields {
      name = "{record}_{at}"
      if in_place {
        lines.add("request in{name} {size} at {22 * record + offset};")
      }

      reads = if in_place { " reads_first: in{name}" } else { ":" }
      lines.add("reply out{name} {size}; step s{name}{reads} -> out{name};")
    }

    lines.add("reply tag{record} 1 at {22 * record + 21}; step t{record}: -> tag{record};")
  }

  lines
}

// In a 71-byte buffer at an effort of 1, one search leaves gaps in this reply that save no scratch.
// Its results aren't the size of their inputs, so the in-place layout can't close them.
pub const needless_gaps_lines = """
  request a 10; request b 10; request c 6; request d 6
  request e 12; request f 5; request g 6; request h 12
  reply p 5; reply q 10; reply r 8; reply s 7; reply t 4; reply u 7; reply v 8; reply w 4
  step s0: b -> p; step s1: g -> q; step s2: h -> r; step s3: c -> s
  step s4: d -> t; step s5: e -> u; step s6: f -> v; step s7 reads_first: a -> w
  """
