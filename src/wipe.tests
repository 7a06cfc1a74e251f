import ./assemble
import ./audit
import ./samples { message_from }
import ./trial

// Returns the work for a layout, with the steps in the order that they're listed.
fn work(message: Message, offsets: [Size]) -> List<Action> {
  order = message.listed_order()
  plan = with_wipes(message, assemble.plan(message, offsets, order))
  audit.check(message, plan)
  trial.check(message, plan)
  plan.actions
}

test "a secret is wiped after its last reader, or first if it has none" {
  message = message_from(6, """
    request a 2 secret; request b 2; request c 2 secret; step s: a ->; step t: a b ->; step u: b ->
    """)
  expect work(message, []) == [
    :zero(in_buffer(4), 2),
    :run(0, [in_buffer(0)], []),
    :run(1, [in_buffer(0), in_buffer(2)], []),
    :zero(in_buffer(0), 2),
    :run(2, [in_buffer(2)], []),
  ]
  expect work(message_from(1, "request a 1 secret"), []) == [:zero(in_buffer(0), 1)]
}

test "a result that has gone over a secret is left alone" {
  message = message_from(5, "request a 5 secret; reply x 2; step s reads_first: a -> x")
  expect work(message, [1]) == [
    :run(0, [in_buffer(0)], [in_buffer(1)]),
    :zero(in_buffer(0), 1),
    :zero(in_buffer(3), 2),
    :zero(in_buffer(0), 1),
  ]
}

test "a secret that's been overwritten whole needs no wipe" {
  message = message_from(2, "request a 2 secret; reply x 2; step s reads_first: a -> x")
  expect work(message, [0]) == [:run(0, [in_buffer(0)], [in_buffer(0)])]
}

test "each saved secret is wiped in the buffer and then in scratch" {
  message = message_from(4, "request a 2 secret; request b 2 secret; reply x 2; step s: b a -> x")
  expect work(message, [1])[2..] == [
    :run(0, [in_scratch(2), in_scratch(0)], [in_buffer(1)]),
    :zero(in_buffer(0), 1),
    :zero(in_scratch(0), 2),
    :zero(in_buffer(3), 1),
    :zero(in_scratch(2), 2),
    :zero(in_buffer(0), 1),
  ]
}

test "a secret that's been moved is wiped where it was at once, and where it is now when it's due" {
  message = message_from(3, """
    request pin 3 secret; reply x 3; temp below 2; temp above 1; temp key 3
    step s: -> below; step t: below -> x above; step u: -> key; step v: pin ->; step w: key ->
    """)
  expect work(message, [0])[3..] == [
    :copy_to_scratch(:request(0), in_scratch(2), 0),
    :zero(in_scratch(3), 2),
    :run(2, [], [in_scratch(3)]),
    :run(3, [in_scratch(0)], []),
    :zero(in_scratch(0), 3),
    :run(4, [in_scratch(3)], []),
    :zero(in_scratch(0), 6),
  ]
}
