import ./assemble
import ./audit
import ./drawn { random_message, working_message }
import ./model
import ./samples { FirstLayout, first_layout }

test "the search for an order finds one just when the limit allows one" (seed: u64) {
  message = each(random_message(seed, 5, 4), working_message(seed, 5, 6))
  FirstLayout { graph, offsets, .. } = first_layout(message) catch _ { return }
  var search = OrderSearch.new(message, graph, 1_000_000)
  search.dead_ends = DeadEnds.new(8, memory: each(dead_ends.max_bytes, 0))
  for index, field in message.reply {
    (first, past) = message.request_under(offsets[index], field.size)
    for under in first..past { search.overwrites[graph.writers[index]] |= bit(under) }
  }

  least = model.least_scratch(message, offsets.map(offset => Int(offset)))
  expect not search.find(least - 1) and search.find(least)
  plan = assemble.plan(message, offsets, search.order)
  audit.check(message, plan)
  expect plan.scratch_size == least
}

test "the search for an order stops when its budget is spent" {
  message = random_message(1, 5, 4)
  var search = OrderSearch.new(message, Graph.new(message), 0)
  expect search.find(0) fails OutOfWork {}
}
