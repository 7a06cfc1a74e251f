import ./assemble
import ./audit
import ./drawn { random_message, working_message }
import ./handmade { crossed }
import ./hidden_plans { solvable_message }
import ./samples { FirstLayout, first_layout, message_from }

fn improve(message: Message, budget: Int) -> Solution {
  FirstLayout { graph, holes, offsets } = first_layout(message, budget)
  search(message, graph, holes, offsets, budget).0
}

test "annealing finds the order that saves the smaller field" {
  expect improve(crossed(), 1000).cost.scratch == 3
}

test "annealing leaves a gap if that avoids a save, but no larger than it has to be" {
  message = message_from(9, "request a 3; reply x 2; step s: a -> x")
  expect improve(message, 10_000).offsets == [3]
}

test "annealing finds a hidden plan with no scratch" {
  expect improve(solvable_message(each(1, 2, 3), 10), 2_000_000).cost.scratch == 0
}

test "the cost that annealing reports is that of a safe plan" (seed: u64) {
  message = each(random_message(seed, 12, 6), working_message(seed, 12, 20))
  solution = improve(message, 10_000) catch _ { return }
  plan = assemble.plan(message, solution.offsets, solution.order)
  audit.check(message, plan)
  expect (plan.scratch_size, plan.reply_size) == (solution.cost.scratch, solution.cost.reply_size)
}
