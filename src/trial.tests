import ./handmade { crossed, crossed_plan, ladder, ladder_plan, moving_plan, overwriting_own_input }
import ./plan { Action, in_buffer }
import ./samples { message_from }

test "a safe plan gives the two-buffer reply" { check(crossed(), crossed_plan()) }

test "a late save, a missing step or a gap that isn't cleared changes the reply" {
  [save, first, second, zero] = crossed_plan().actions else panic("it has four actions")
  wrong: List<List<Action>> = [
    [first, save, second, zero],
    [save, first, zero],
    [save, first, second],
  ]
  expect check(crossed(), Plan {
    ..crossed_plan(),
    actions: wrong[each(0..3)],
  }) fails :reply_differs
}

test "a step that doesn't read first spoils an input that's under its output" {
  actions: List<Action> = [:run(0, [in_buffer(0)], [in_buffer(0)])]
  plan = Plan { offsets: [0], reply_size: 2, scratch_size: 0, actions }
  check(message_from(2, "request a 2; reply x 2; step s reads_first: a -> x"), plan)
  expect check(message_from(2, "request a 2; reply x 2; step s: a -> x"), plan) fails :reply_differs
}

test "a change to any bit of the request changes the reply" {
  var request = List.filled(7, u8(0))
  before = in_two_buffers(crossed(), crossed_plan(), request)
  request[each(0..7)] = u8(1) << each(0..8)
  expect in_two_buffers(crossed(), crossed_plan(), request) != before
}

test "a move may overlap itself on the way down, but not on the way up" {
  check(overwriting_own_input(), moving_plan(3, each(0, 1, 2, 3, 6)))
  expect check(overwriting_own_input(), moving_plan(3, each(4, 5))) fails :reply_differs
}

test "a working value that's spoiled, or that spoils its step's input, changes the reply" {
  check(ladder(), ladder_plan())
  expect check(ladder(), ladder_plan(room: plan.in_scratch(each(0, 2)))) fails :reply_differs
}

test "a change to the request reaches the two-buffer reply through working values" {
  expect in_two_buffers(ladder(), ladder_plan(), [0, 1])
    != in_two_buffers(ladder(), ladder_plan(), [0, 0])
}
