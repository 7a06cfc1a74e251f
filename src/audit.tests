import ./handmade { crossed, crossed_plan, ladder, ladder_plan, moving_plan, overwriting_own_input }
import ./plan { in_buffer, in_scratch }
import ./samples { message_from }

fn check_actions(actions: [Action]) { check(crossed(), Plan { ..crossed_plan(), actions }) }

test "a safe plan passes" { check(crossed(), crossed_plan()) }

test "an input that's overwritten before it's saved is noticed" {
  [save, first, second, zero] = crossed_plan().actions else panic("it has four actions")
  expect check_actions([first, :run(0, [in_buffer(0)], [in_buffer(3)]), zero]) fails :input_lost
  expect check_actions([first, save, second, zero]) fails :input_lost
  expect check_actions([:zero(in_buffer(2), 1), save, first, second]) fails :input_lost
  expect check_actions([
    save,
    first,
    :run(0, [in_buffer(3)], [in_buffer(3)]),
    zero,
  ]) fails :input_lost
}

test "each step has to run once, and the gaps have to be cleared" {
  [save, first, second, zero] = crossed_plan().actions else panic("it has four actions")
  expect check_actions([save, first, zero]) fails :wrong_steps
  expect check_actions([save, first, second, second, zero]) fails :wrong_steps
  expect check_actions([save, first, :run(0, [], [in_buffer(3)]), zero]) fails :wrong_steps
  expect check_actions([save, first, :run(0, [in_scratch(0)], []), zero]) fails :wrong_steps
  expect check_actions([save, first, second]) fails :reply_damaged
  expect check_actions([save, first, second, :zero(in_buffer(1), 2)]) fails :reply_damaged
}

test "a plan has to keep its pins and its sizes" {
  expect check(crossed(), Plan { ..crossed_plan(), offsets: [3, 1] }) fails :pin_moved
  expect check(crossed(), Plan { ..crossed_plan(), scratch_size: 2 }) fails :out_of_bounds
  expect check(crossed(), Plan { ..crossed_plan(), reply_size: each(6, 8) }) fails :out_of_bounds
}

test "only a step that reads first may overwrite its own input" {
  actions: List<Action> = [:run(0, [in_buffer(0)], [in_buffer(0)])]
  plan = Plan { offsets: [0], reply_size: 2, scratch_size: 0, actions }
  check(message_from(2, "request a 2; reply x 2; step s reads_first: a -> x"), plan)
  expect check(message_from(2, "request a 2; reply x 2; step s: a -> x"), plan) fails :input_lost
}

test "reply fields can't overlap, or be read before they're written" {
  message = message_from(4, "reply x 2; reply y 2; step s: -> x; step t reads_first: x -> y")
  actions: List<Action> = [:run(0, [], [in_buffer(0)]), :run(1, [in_buffer(0)], [in_buffer(2)])]
  plan = Plan { offsets: [0, 2], reply_size: 4, scratch_size: 0, actions }
  check(message, plan)
  expect check(message, Plan { ..plan, offsets: [0, 1], reply_size: 3 }) fails :reply_damaged
  expect check(message, Plan { ..plan, actions: actions.reversed() }) fails :input_lost
}

test "a move may overlap itself on the way down, but not on the way up" {
  check(overwriting_own_input(), moving_plan(3, each(0, 1, 2, 3, 6)))
  expect check(overwriting_own_input(), moving_plan(3, each(4, 5))) fails :move_overlaps
}

test "nothing is read, saved or cleared outside the buffer or the scratch space" {
  [save, first, second, zero] = crossed_plan().actions else panic("it has four actions")
  wrong: List<List<Action>> = [
    [:copy_to_scratch(:request(0), in_buffer(5), 0), first, second, zero],
    [
      :copy_to_scratch(:request(0), in_buffer(0), 1),
      first,
      :run(0, [in_scratch(1)], [in_buffer(3)]),
      zero,
    ],
    [save, :run(1, [in_buffer(4)], [in_buffer(0)]), second, zero],
    [save, first, :run(0, [in_scratch(1)], [in_buffer(3)]), zero],
    [save, first, second, zero, :zero(in_buffer(7), 1)],
  ]
  expect check_actions(wrong[each(0..5)]) fails :out_of_bounds
}

test "the request may be cleared beyond the end of the reply" {
  message = message_from(4, "request a 4; reply x 1; step s: -> x")
  actions: List<Action> = [:run(0, [], [in_buffer(0)]), :zero(in_buffer(1), 3)]
  check(message, Plan { offsets: [0], reply_size: 1, scratch_size: 0, actions })
}

test "a step can't read a result that has been cleared" {
  message = message_from(2, "reply x 1; reply y 1; step s: -> x; step t: x -> y")
  actions: List<Action> = [
    :run(0, [], [in_buffer(0)]),
    :zero(in_buffer(0), 1),
    :run(1, [in_buffer(0)], [in_buffer(1)]),
  ]
  plan = Plan { offsets: [0, 1], reply_size: 2, scratch_size: 0, actions }
  expect check(message, plan) fails :input_lost
}

test "two results of one step can't overlap" {
  message = message_from(4, "reply x 2; reply y 2; step s: -> x y")
  second: Size = each(0, 1)
  actions: List<Action> = [:run(0, [], [in_buffer(0), in_buffer(second)])]
  plan = Plan { offsets: [0, second], reply_size: 3, scratch_size: 0, actions }
  expect check(message, plan) fails :reply_damaged
  expect check(message, Plan { ..plan, offsets: [0, 2], reply_size: 4 }) fails :outputs_clash
}

test "a result has to be written where the layout says" {
  [save, first, _, zero] = crossed_plan().actions else panic("it has four actions")
  misplaced: Action = :run(0, [in_scratch(0)], [in_buffer(2)])
  expect check_actions([save, first, misplaced, zero]) fails :reply_damaged
}

test "a step can't run before any that it's after, though others may come between" {
  message = message_from(1, "step a: ->; step b: ->; step c: ->; step d after a b: ->")
  plan = Plan { offsets: [], reply_size: 0, scratch_size: 0, actions: [] }
  [a, b, c, d] = List<Action>.filled_by(4, step => :run(step, [], [])) else panic("four steps")
  check(message, Plan { ..plan, actions: [b, a, c, d] })
  wrong: List<List<Action>> = [[a, d, b, c], [b, c, d, a], [d, a, b, c]]
  expect check(message, Plan { ..plan, actions: wrong[each(0..3)] }) fails :too_early
}

test "a working value stays in the reported scratch, off its step's inputs and other outputs" {
  check(ladder(), ladder_plan())
  expect check(ladder(), ladder_plan(room: in_buffer(0))) fails :temp_exposed
  expect check(ladder(), ladder_plan(room: in_scratch(5))) fails :out_of_bounds
  expect check(ladder(), ladder_plan(room: in_scratch(each(0, 1)))) fails :input_lost
  expect check(ladder(), ladder_plan(room: in_scratch(each(2, 3)))) fails :outputs_clash
}

test "scratch has to be wiped whole, once the working values are finished" {
  [first, second, seal, wipe] = ladder_plan().actions else panic("it has four actions")
  with_actions: List<(List<Action>, Flaw)> = [
    ([first, second, seal], :temp_exposed),
    ([first, second, seal, :zero(in_scratch(0), 4)], :temp_exposed),
    ([first, second, seal, :zero(in_scratch(0), 6)], :out_of_bounds),
    ([first, second, wipe, seal], :input_lost),
    ([:copy_to_scratch(:temp(0), in_scratch(2), 0), first, second, seal, wipe], :input_lost),
  ]
  (actions, expected) = with_actions[each(0..5)]
  expect check(ladder(), Plan { ..ladder_plan(), actions }) fails flaw and flaw == expected
}

test "a secret has to be wiped whole after its last reader, before any other work" {
  message = message_from(3, "request pin 2 secret; request b 1; step s: pin ->; step t: b ->")
  plan = Plan { offsets: [], reply_size: 0, scratch_size: 1, actions: [] }
  verify: Action = :run(0, [in_buffer(0)], [])
  other: Action = :run(1, [in_buffer(2)], [])
  clear: Action = :zero(in_buffer(0), 2)
  check(message, Plan { ..plan, actions: [verify, clear, other] })
  check(message, Plan { ..plan, actions: [other, verify, clear] })
  expect check(message, Plan { ..plan, actions: [clear, verify, other] }) fails :input_lost
  wrong: List<List<Action>> = [
    [other, verify],
    [verify, other, clear],
    [verify, :copy_to_scratch(:request(1), in_buffer(2), 0), clear, other],
    [verify, :zero(in_buffer(0), 1), other],
    [verify, :zero(in_buffer(1), 1), other],
  ]
  expect check(message, Plan { ..plan, actions: wrong[each(0..5)] }) fails :secret_left
}

test "a secret that no step reads has to be wiped first" {
  message = message_from(1, "request pin 1 secret; step s: ->")
  actions: List<Action> = [:zero(in_buffer(0), 1), :run(0, [], [])]
  plan = Plan { offsets: [], reply_size: 0, scratch_size: 0, actions }
  check(message, plan)
  expect check(message, Plan { ..plan, actions: actions.reversed() }) fails :secret_left
}

test "a secret's copy in scratch has to be wiped, and so has what a move leaves behind" {
  message = message_from(3, "request a 3 secret; reply x 3; step s: a -> x")
  plan = moving_plan(2, 0)
  check(message, Plan { ..plan, actions: plan.actions + [:zero(in_scratch(0), 5)] })
  partial: Action = :zero(in_scratch(each(0, 2)), 3)
  expect check(message, Plan { ..plan, actions: plan.actions + [partial] }) fails :secret_left
}

test "a working value can't be relied on to replace what a secret's move leaves behind" {
  message =
    message_from(3, "request a 3 secret; reply x 3; temp room 2; step s reads_first: a -> x room")
  plan = moving_plan(2, 0)
  moves = plan.actions[..2]
  rest: List<Action> = [
    :run(0, [in_scratch(0)], [in_buffer(0), in_scratch(3)]),
    :zero(in_scratch(0), 5),
  ]
  check(message, Plan { ..plan, actions: moves + [:zero(in_scratch(3), 2)] + rest })
  expect check(message, Plan { ..plan, actions: moves + rest }) fails :secret_left
  partial: Action = :zero(in_scratch(each(3, 4)), 1)
  expect check(message, Plan { ..plan, actions: moves + [partial] + rest }) fails :secret_left
}
