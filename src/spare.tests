import ./assemble
import ./audit
import ./drawn { random_message }
import ./samples { message_from }

fn lay_out(message: Message) -> List<Size>? {
  offsets(message, Graph.new(message), packing.holes(message), 1_000_000)
}

test "the free fields go in gaps and over unread fields, as low as they can" {
  message = message_from(40, """
    request a 2; request unread 3; request b 2; request c 2 at 10
    reply x 3; reply y 2; reply z 4; reply pin 1 at 7; step s: a b c -> x y z pin
    """)
  expect lay_out(message) == [2, 8, 12, 7]
}

test "free fields that don't fit where no step reads go against the reply's limit" {
  message = message_from(20, """
    max_reply 10; request a 6
    reply x 3; reply y 2; reply pin 1 at 9; step s: a -> x y pin
    """)
  expect lay_out(message) == [6, 4, 9]
}

test "a valid layout in the spare room is found just when the reply fits" (seed: u64) {
  message = random_message(seed, 8, 6)
  holes = packing.holes(message) catch _ { return }
  found = lay_out(message)
  expect (found is none) == (pack(message, holes, 1_000_000) is none)
  if found is some(layout) {
    order = message.listed_order()
    audit.check(message, assemble.plan(message, layout, order))
  }
}

fn lay_out_in_place(message: Message) -> List<Size>? {
  in_place_offsets(message, Graph.new(message), packing.holes(message))
}

test "a result goes on its own input, and the others in the first stretch that holds them" {
  message = message_from(20, """
    request a 2 at 2; request b 3; reply x 1; reply y 3; reply z 2; reply pin 1 at 7
    step s: a -> x z pin; step t reads_first: x b -> y
    """)
  expect lay_out_in_place(message) == [8, 4, 9, 7]
}

test "a result doesn't go on an input that it can't have to itself" {
  lines = each(
    "reply x 2; step s: a -> x",
    "reply x 1; step s reads_first: a -> x",
    "reply x 2; step s reads_first: a b -> x",
    "reply x 2; step s reads_first: a -> x; step t: a ->",
    "reply x 2; reply y 2; step s reads_first: a -> x y",
    "reply x 2; reply y 1 at 7; step s reads_first: a -> x; step t: -> y",
    "max_reply 7; reply x 2; step s reads_first: a -> x",
  )
  layout = lay_out_in_place(message_from(9, "request a 2 at 6; request b 1; {lines}"))
  expect layout is some(found) and found[0] == 0
}

test "there's no in-place layout if no one stretch holds the other free fields" {
  message = message_from(5, "request a 1 at 2; reply x 2; reply y 2; step s: a -> x y")
  expect lay_out_in_place(message) is none
}
