import ./assemble
import ./audit
import ./samples { message_from, random_message }

fn lay_out(message: Message) -> List<Size>? {
  offsets(message, Graph.new(message), packing.holes(message), 1_000_000)
}

test "the free fields go in gaps and over unread fields, as low as they can" {
  message = message_from(40, """
    request a 2; request unread 3; request b 2; request c 2 at 10
    reply x 3; reply y 2; reply z 4; reply pin 1 at 7; step s: a b c -> x y z pin
    """)
  expect lay_out(message) == [2, 8, 12, 7]
}

test "if they don't fit there, they go against the reply's limit" {
  message = message_from(20, """
    max_reply 10; request a 6
    reply x 3; reply y 2; reply pin 1 at 9; step s: a -> x y pin
    """)
  expect lay_out(message) == [6, 4, 9]
}

test "it gives a valid layout just when there is one" (seed: u64) {
  message = random_message(seed, 8, 6)
  holes = packing.holes(message) catch _ { return }
  found = lay_out(message)
  expect (found is none) == (pack(message, holes, 1_000_000) is none)
  if found is some(layout) {
    order = List<Size>.filled_by(message.steps.size, step => step)
    audit.check(message, assemble.plan(message, layout, order))
  }
}
