// Messages and plans that several modules' tests share.
import ./message { Message }
import ./parse
import ./plan { Place, Plan }

pub fn message_from(buffer_size: Int, lines: Str) -> Message {
  parse.messages("buffer {buffer_size}\nmessage m\n{lines.replace(";", "\n")}")[0]
}

pub fn in_buffer(offset: Size) -> Place { Place { area: :buffer, offset } }
pub fn in_scratch(offset: Size) -> Place { Place { area: :scratch, offset } }

// Each step's result goes over the other's input, and the reply has a gap at byte 2.
pub fn crossed() -> Message {
  message_from(
    7,
    "request a 3; request b 4; reply x 4 at 3; reply y 2 at 0; step s: a -> x; step t: b -> y",
  )
}

pub fn crossed_plan() -> Plan {
  Plan {
    offsets: [3, 0],
    reply_size: 7,
    scratch_size: 3,
    actions: [
      :save(0, in_buffer(0), 0),
      :run(1, [in_buffer(3)]),
      :run(0, [in_scratch(0)]),
      :zero(2, 1),
    ],
  }
}
