import ./audit
import ./handmade { crossed, crossed_plan, ladder, ladder_plan }
import ./samples { message_from }
import ./trial

test "a field is saved just before it's overwritten" {
  expect plan(crossed(), [3, 0], [1, 0]) == crossed_plan()
  expect plan(crossed(), [3, 0], [0, 1]).scratch_size == 4
}

test "a finished input, or one that nothing reads, isn't saved" {
  message =
    message_from(6, "request a 2; request b 2; reply x 2; reply y 4; step s: a -> x; step t: -> y")
  expect plan(message, [4, 0], [0, 1]).actions
    == [:run(0, [in_buffer(0)], [in_buffer(4)]), :run(1, [], [in_buffer(0)])]
}

test "a step's own input is saved unless the step reads first" {
  streaming = message_from(2, "request a 2; reply x 2; step s: a -> x")
  expect plan(streaming, [0], [0]).actions
    == [:copy_to_scratch(:request(0), in_buffer(0), 0), :run(0, [in_scratch(0)], [in_buffer(0)])]
  reading_first = message_from(2, "request a 2; reply x 2; step s reads_first: a -> x")
  expect plan(reading_first, [0], [0]).scratch_size == 0
}

test "a saved field is moved down to make room for another" {
  message = message_from(7, """
    request a 2; request b 2; request c 3; reply x 2; reply y 2; reply z 3
    step s: -> x; step t: a -> y; step u: b c -> z
    """)
  result = plan(message, [0, 2, 4], [0, 1, 2])
  expect result.scratch_size == 5
    and result.actions.has(:copy_to_scratch(:request(1), in_scratch(2), 0))
  audit.check(message, result)
  trial.check(message, result)
}

test "a working value has its room from its writer to its last reader, if it has one" {
  expect plan(ladder(), [0], [0, 1, 2]) == ladder_plan()
}

test "a step's saves get room first, and then its working values as it lists them" {
  message = message_from(2, "request a 2; temp p 1; temp q 3; reply x 2; step s: a -> q x p")
  expect plan(message, [0], [0]).actions == [
    :copy_to_scratch(:request(0), in_buffer(0), 0),
    :run(0, [in_scratch(0)], [in_scratch(2), in_buffer(0), in_scratch(5)]),
    :zero(in_scratch(0), 6),
  ]
}

test "a working value is moved to make room, but not before it's written" {
  message = message_from(1, """
    temp below 1; temp kept 2; temp above 3; temp p 2; temp q 2
    step s: -> below kept above; step t: kept -> p q
    """)

  // At first p gets scratch[3..5], and then both it and kept have to move down for q.
  expect plan(message, [], [0, 1]).actions == [
    :run(0, [], [in_scratch(0), in_scratch(1), in_scratch(3)]),
    :copy_to_scratch(:temp(1), in_scratch(1), 0),
    :run(1, [in_scratch(0)], [in_scratch(2), in_scratch(4)]),
    :zero(in_scratch(0), 6),
  ]
}
