import ./model
import ./packing { Problem }
import ./samples { planted_message, random_message, solvable_message }

test "a small message gets the least scratch, and then the shortest reply" (seed: u64) {
  message = random_message(seed, 4, 4)
  expected = model.best_sizes(message)
  checked = plan_message(message, 1) catch Problem(problem) {
    expect expected is none and problem is not :gave_up
    return
  }

  expect checked.is_least_scratch
  expect expected == (Int(checked.plan.scratch_size), Int(checked.plan.reply_size))
}

test "a plan that isn't the best is never called the least possible" {
  checked = plan_message(solvable_message(each(1, 2), each(40, 64, 65)), 1)
  expect checked.is_least_scratch == (checked.plan.scratch_size == 0)
}

test "a large message with few layouts and orders gets the least scratch too" (seed: u64) {
  message = planted_message(seed, each(samples.narrow_shapes)).message
  checked = plan_message(message, 1)
  expect checked.is_least_scratch
  expect model.best_sizes_of_large(message)
    == (Int(checked.plan.scratch_size), Int(checked.plan.reply_size))
}
