// Ways to make a message for a test, or to vary one. The messages themselves are in handmade.tests,
// drawn.tests and hidden_plans.tests.
import random
import ./message { Message, RequestField }
import ./parse

// A `;` ends a line.
pub fn message_from(buffer_size: Int, lines: Str) -> Message {
  parse.messages("buffer {buffer_size}\nmessage m\n{lines.replace(";", "\n")}")[0]
}

// Marks about half of the request's fields as secret.
pub fn with_secrets(seed: u64, plain: Message) -> Message {
  var rng = random.new(seed)
  request = plain.request.map(field => RequestField { ..field, is_secret: rng.chance(0.5) })
  Message(
    plain.name, plain.buffer_size, plain.max_reply, request, plain.reply, plain.temps, plain.steps,
  )
}

pub fn field_bytes(message: Message) -> Int { message.reply.sum(field => Int(field.size)) }

// Adds the `max_reply` that forbids gaps.
pub fn forbidding_gaps(loose: Message) -> Message {
  Message(
    loose.name,
    loose.buffer_size,
    field_bytes(loose),
    loose.request,
    loose.reply,
    loose.temps,
    loose.steps,
  )
}
