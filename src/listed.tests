import ./drawn { random_message, working_message }
import ./model
import ./samples { FirstLayout, first_layout, message_from }
import ./schedule

test "restoring the order reports the new order's scratch, which is never more" (seed: u64) {
  message = each(random_message(seed, 12, 6), working_message(seed, 12, 20))
  FirstLayout { graph, offsets, .. } = first_layout(message) catch _ { return }
  found = schedule.solve(message, graph, offsets, message.listed_order())
  Solution { order, cost, .. } = restore_order(message, graph, found)
  expect cost.scratch <= found.cost.scratch
  expect cost.scratch
    == model.scratch_for(message, offsets.map(offset => Int(offset)), order.map(step => Int(step)))
}

// Running `late` first holds both keys at once. The listed order would save all of `track`.
test "a swap may lower the scratch, and the one that would raise it is skipped" {
  message = message_from(9, """
    request track 9; reply x 1 at 0; temp a 4; temp b 4
    step early: -> a; step finish: a ->; step late: -> b; step use: b ->
    step answer: -> x; step log: track ->
    """)
  found = Solution {
    offsets: [0],
    order: [2, 0, 1, 3, 5, 4],
    cost: Cost { scratch: 8, reply_size: 1 },
  }

  expect restore_order(message, Graph.new(message), found)
    == Solution { ..found, order: [0, 1, 2, 3, 5, 4], cost: Cost { scratch: 4, reply_size: 1 } }
}
