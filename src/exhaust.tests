import ./assemble
import ./audit
import ./drawn { random_message, working_message }
import ./hidden_plans { Shape, narrow_shapes, planted_message, solvable_message }
import ./model
import ./samples { FirstLayout, first_layout }

// Starts from the first layout that fits, so that annealing can't hide a layout that's skipped.
fn search_alone(message: Message, budget: Int) -> Solution {
  FirstLayout { graph, holes, offsets } = first_layout(message, 10_000)
  first = schedule.solve(message, graph, offsets, message.listed_order())
  search(message, graph, holes, first, budget)
}

test "the exact search agrees with trying every offset and every order" (seed: u64) {
  message = random_message(seed, 4, 4)
  expected = model.best_sizes(message)
  best = search_alone(message, 10_000_000) catch problem {
    expect expected is none and problem is not :gave_up
    return
  }

  plan = assemble.plan(message, best.offsets, best.order)
  audit.check(message, plan)
  expect best.is_optimal and expected == (Int(plan.scratch_size), Int(plan.reply_size))
}

test "the exact search finds a hidden plan with no scratch" {
  best = search_alone(solvable_message(each(1, 2, 3), 8), 10_000_000)
  expect best.is_optimal and best.cost.scratch == 0
}

test "the exact search says when it didn't finish, even at the size where its masks run out" {
  expect not search_alone(solvable_message(1, each(8, 64, 65)), 100).is_optimal
}

// Random messages could all be too easy, or not fit, so this counts the ones that need scratch.
test "the exact search agrees with the model on fixed messages, of which many need scratch" {
  var with_scratch = 0
  for seed in 0..200 {
    message = random_message(u64(seed), 4, 4)
    expected = model.best_sizes(message) else continue
    best = search_alone(message, 10_000_000)
    expect best.is_optimal and expected == (best.cost.scratch, best.cost.reply_size)
    with_scratch += Int(expected.0 > 0)
  }

  expect with_scratch >= 40
}

test "the exact search agrees with the model on messages of 20 to 64 fields" (seed: u64) {
  message = planted_message(seed, each(narrow_shapes)).message
  best = search_alone(message, 100_000_000)
  expect best.is_optimal
  expect model.best_sizes_of_large(message) == (best.cost.scratch, best.cost.reply_size)
}

// If the first layout were always the best, a search that stopped too soon would go unnoticed.
test "the exact search agrees with the model on large messages that it has to improve" {
  shape = each(narrow_shapes)
  var improved = 0
  for seed in 0..10 {
    message = planted_message(u64(seed), shape).message
    best = search_alone(message, 100_000_000)
    expect best.is_optimal
    expect model.best_sizes_of_large(message) == (best.cost.scratch, best.cost.reply_size)
    improved += Int(0 < best.cost.scratch < search_alone(message, 0).cost.scratch)
  }

  expect improved >= 4
}

test "wherever its budget runs out, the exact search never calls a wrong answer optimal" {
  message =
    planted_message(each(1, 2, 3), Shape { fields: 20, free: 4, lanes: 3, saved: 20 }).message
  expected = model.best_sizes_of_large(message)
  var verdicts = Set<Bool>()
  for power in 0..24 {
    best = search_alone(message, 1 << power)
    expect not best.is_optimal or expected == (best.cost.scratch, best.cost.reply_size)
    verdicts.add(best.is_optimal)
  }

  expect verdicts.size == 2
}

// It counts the messages where the first order isn't the best, and where the floor can't be met.
test "the exact search agrees with the model on working values, checks and waits" {
  var improved = 0, above_floor = 0
  for seed in 0..200 {
    message = working_message(u64(seed), 3, 8)
    best = search_alone(message, 10_000_000)
    expect best.is_optimal
    expect model.best_sizes_of_large(message) == (best.cost.scratch, best.cost.reply_size)
    improved += Int(best.cost.scratch < search_alone(message, 0).cost.scratch)
    above_floor += Int(best.cost.scratch > message.scratch_floor())
  }

  expect improved >= 40 and above_floor >= 40
}
