// Ways to make a message for a test, to vary it and to lay it out. The messages themselves are in
// handmade.tests, drawn.tests and hidden_plans.tests.
import random
import ./graph { Graph }
import ./message { Message, RequestField }
import ./packing { Hole }
import ./parse

// A `;` ends a line.
pub fn message_from(buffer_size: Int, lines: Str) -> Message {
  parse.messages("buffer {buffer_size}\nmessage m\n{lines.replace(";", "\n")}")[0]
}

// Marks about half of the request's fields as secret.
pub fn with_secrets(seed: u64, plain: Message) -> Message {
  var rng = random.new(seed)
  request = plain.request.map(field => RequestField { ..field, is_secret: rng.chance(0.5) })
  Message(
    plain.name, plain.buffer_size, plain.max_reply, request, plain.reply, plain.temps, plain.steps,
  )
}

pub fn field_bytes(message: Message) -> Int { message.reply.sum(field => Int(field.size)) }

// Adds the `max_reply` that forbids gaps.
pub fn forbidding_gaps(loose: Message) -> Message {
  Message(
    loose.name,
    loose.buffer_size,
    field_bytes(loose),
    loose.request,
    loose.reply,
    loose.temps,
    loose.steps,
  )
}

// What a search starts from.
pub data FirstLayout { graph: Graph, holes: List<Hole>, offsets: List<Size> }

// It fails if the reply doesn't fit, or if fitting it takes more than `budget`.
pub fn first_layout(message: Message, budget: Int = 1_000_000) -> FirstLayout {
  holes = packing.holes(message)
  offsets = packing.first_offsets(message, holes, budget)
  FirstLayout { graph: Graph.new(message), holes, offsets }
}
