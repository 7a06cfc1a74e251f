import ./assemble
import ./audit
import ./drawn { random_message, working_message }
import ./handmade { crossed }
import ./samples { FirstLayout, first_layout, message_from }

fn schedule(message: Message, offsets: [Size], priority: [Size]) -> (Score, List<Size>) {
  var scheduler = Scheduler.new(message)
  score = scheduler.run(message, Graph.new(message), offsets, priority)
  (score, scheduler.order)
}

test "a shift to the right runs backward, whatever the priority" {
  message = message_from(4, """
    request a 1; request b 1; request c 1; reply x 1; reply y 1; reply z 1
    step s: a -> x; step t: b -> y; step u: c -> z
    """)
  expect schedule(message, [1, 2, 3], [0, 1, 2])
    == (Score { cost: Cost { scratch: 0, reply_size: 4 }, bytes_saved: 0 }, [2, 1, 0])
}

test "the priority decides which field is saved" {
  expect schedule(crossed(), [3, 0], [0, 1]).0.cost.scratch == 4
  expect schedule(crossed(), [3, 0], [1, 0]).0.cost.scratch == 3
}

test "a schedule's score is a safe plan's, and no worse than the priority order's" (seed: u64) {
  message = each(random_message(seed, 12, 6), working_message(seed, 12, 20))
  FirstLayout { offsets, .. } = first_layout(message) catch _ { return }
  listed = message.listed_order()
  (score, order) = schedule(message, offsets, listed)
  plan = assemble.plan(message, offsets, order)
  audit.check(message, plan)
  expect score.cost.scratch == plan.scratch_size
  expect score.cost.scratch <= assemble.plan(message, offsets, listed).scratch_size
}
