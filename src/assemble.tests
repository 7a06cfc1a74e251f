import ./audit
import ./samples { crossed, crossed_plan, in_buffer, in_scratch, message_from }
import ./trial

test "a field is saved just before it's overwritten" {
  expect plan(crossed(), [3, 0], [1, 0]) == crossed_plan()
  expect plan(crossed(), [3, 0], [0, 1]).scratch_size == 4
}

test "a finished input, or one that nothing reads, isn't saved" {
  message =
    message_from(6, "request a 2; request b 2; reply x 2; reply y 4; step s: a -> x; step t: -> y")
  expect plan(message, [4, 0], [0, 1]).actions
    == [:run(0, [in_buffer(0)], [in_buffer(4)]), :run(1, [], [in_buffer(0)])]
}

test "a step's own input is saved unless the step reads first" {
  streaming = message_from(2, "request a 2; reply x 2; step s: a -> x")
  expect plan(streaming, [0], [0]).actions
    == [:save(0, in_buffer(0), 0), :run(0, [in_scratch(0)], [in_buffer(0)])]
  reading_first = message_from(2, "request a 2; reply x 2; step s reads_first: a -> x")
  expect plan(reading_first, [0], [0]).scratch_size == 0
}

test "a saved field slides down to make room for another" {
  message = message_from(7, """
    request a 2; request b 2; request c 3; reply x 2; reply y 2; reply z 3
    step s: -> x; step t: a -> y; step u: b c -> z
    """)
  result = plan(message, [0, 2, 4], [0, 1, 2])
  expect result.scratch_size == 5 and result.actions.has(:save(1, in_scratch(2), 0))
  audit.check(message, result)
  trial.check(message, result)
}
