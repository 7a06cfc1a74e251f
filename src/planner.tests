import random
import ./drawn { loose_message, random_message, working_message }
import ./handmade { needless_gaps_lines, records }
import ./hidden_plans {
  Planted, Shape, in_place_message, narrow_shapes, nearly_roomy_message, planted_message,
  roomy_message, solvable_message,
}
import ./model
import ./packing { Problem }
import ./plan { in_buffer }
import ./samples { field_bytes, forbidding_gaps, message_from }

test "a small message gets the least scratch, and then the shortest reply" (seed: u64) {
  message = random_message(seed, 4, 4)
  expected = model.best_sizes(message)
  checked = plan_message(message, 1) catch Problem(problem) {
    expect expected is none and problem is not :gave_up
    return
  }

  expect checked.is_least_scratch
  expect expected == (Int(checked.plan.scratch_size), Int(checked.plan.reply_size))
}

test "working values, checks and waits get the least scratch, then the shortest reply" (seed: u64) {
  message = working_message(seed, 3, each(2, 5))
  checked = plan_message(message, 1)
  expect checked.is_least_scratch
  expect model.best_sizes(message) == (Int(checked.plan.scratch_size), Int(checked.plan.reply_size))
}

test "a plan that isn't the best is never called the least possible" {
  checked = plan_message(solvable_message(each(1, 2), each(40, 64, 65)), 1)
  expect checked.is_least_scratch == (checked.plan.scratch_size == 0)
}

test "a large message with few layouts and orders gets the least scratch" (seed: u64) {
  message = planted_message(seed, each(narrow_shapes)).message
  checked = plan_message(message, 1)
  expect checked.is_least_scratch
  expect model.best_sizes_of_large(message)
    == (Int(checked.plan.scratch_size), Int(checked.plan.reply_size))
}

// These have too many orders or layouts for the model, but any better plan would expose a mistake.
const wide_shapes: List<Shape> = [
  Shape { fields: 20, free: 0, lanes: 20, saved: 20 },
  Shape { fields: 20, free: 7, lanes: 20, saved: 6 },
  Shape { fields: 32, free: 10, lanes: 4, saved: 6 },
  Shape { fields: 40, free: 5, lanes: 40, saved: 6 },
  Shape { fields: 64, free: 5, lanes: 64, saved: 6 },
  Shape { fields: 64, free: 12, lanes: 8, saved: 4 },
]

// Returns the scratch that a long anneal reaches, starting from the hidden plan's layout.
fn rival_scratch(planted: Planted) -> Int {
  message = planted.message
  offsets = planted.offsets.map(offset => Size(offset))
  rival = anneal.search(message, Graph.new(message), packing.holes(message), offsets, 1_000_000).0
  order = rival.order.map(step => Int(step))
  min(
    model.scratch_for(message, planted.offsets, planted.order),
    model.scratch_for(message, rival.offsets.map(offset => Int(offset)), order),
  )
}

test "no rival beats a large plan that's called the least possible" {
  shape = each(wide_shapes)
  var ties = 0
  for seed in 0..10 {
    planted = planted_message(u64(seed), shape)
    checked = plan_message(planted.message, 1)
    if not checked.is_least_scratch { continue }
    rival = rival_scratch(planted)
    expect checked.plan.scratch_size <= rival
    ties += Int(rival > 0 and rival == checked.plan.scratch_size)
  }

  // A tie shows that the rival would have noticed one byte too many.
  expect ties >= 3
}

// Each result is pinned over the next step's input, and the last over the first's. So one of the
// inputs has to be saved, and the smallest will do.
fn ring(count: Int, smallest: Int) -> Message {
  var lines = ""
  for index in 0..count {
    lines.add("request in{index} {if index == smallest { 2 } else { 3 }} at {3 * index};")
    lines.add("reply out{index} 3 at {3 * ((index + 1) % count)};")
    lines.add("step s{index}: in{index} -> out{index};")
  }

  message_from(3 * count, lines)
}

test "a ring of up to 64 fields is known to need just its smallest, wherever that is" {
  count = each(20, 33, 64)
  checked = plan_message(ring(count, each(0..count)), 1)
  expect checked.is_least_scratch and checked.plan.scratch_size == 2
}

test "a ring of 65 fields isn't said to get the least possible" {
  expect not plan_message(ring(65, each(0, 64)), 1).is_least_scratch
}

test "a reply of many fields goes beside its request when there's room" {
  var lines = "request record 200;"
  for index in 0..65 {
    lines.add("reply out{index} 4; step s{index}: record -> out{index};")
  }

  expect plan_message(message_from(460, lines), 100).plan.scratch_size == 0
}

// These hold for "the least found" too, so they bound what an unfinished search may ask for.
test "free fields that fit where no step reads cost no scratch" (seed: u64) {
  (request_count, free_count) = each((1, 70), (70, 4), (30, 30), (200, 200))
  planted = roomy_message(seed, request_count, free_count, 0)
  expect plan_message(planted.message, 1).plan.scratch_size == 0
}

fn expect_no_worse_than_hidden(planted: Planted) {
  expect plan_message(planted.message, 1).plan.scratch_size
    <= model.scratch_for(planted.message, planted.offsets, planted.order)
}

test "free fields that fit where no step reads add no scratch to what the pins need" (seed: u64) {
  (request_count, free_count, pin_count) = each((2, 70, 1), (70, 4, 3), (30, 30, 8))
  expect_no_worse_than_hidden(roomy_message(seed, request_count, free_count, pin_count))
}

test "a reply that nearly fits after its request saves no more than it overlaps" (seed: u64) {
  (request_count, reply_count) = each((4, 70), (70, 8), (30, 30))
  expect_no_worse_than_hidden(nearly_roomy_message(seed, request_count, reply_count))
}

test "results that can go on their own inputs cost no scratch" (seed: u64) {
  (count, free_count, pin_count) = each((20, 0, 0), (30, 5, 2), (70, 10, 0), (70, 10, 4))
  expect_no_worse_than_hidden(in_place_message(seed, count, free_count, pin_count))
}

test "results on their own inputs cost no scratch when they fill the holes between many pins" {
  expect_no_worse_than_hidden(in_place_message(u64(each(0..5)), 60, 4, 20))
}

test "results go on their own inputs even where fitting them between the pins gives up" {
  expect plan_message(message_from(22 * 16, records(16, in_place: true)), 1).plan.scratch_size == 0
}

test "a check runs before its input is overwritten" {
  message = message_from(4, "request pin 4; reply x 4; step answer: -> x; step verify: pin ->")
  expect plan_message(message, 1).plan.actions
    == [:run(1, [in_buffer(0)], []), :run(0, [], [in_buffer(0)])]
}

test "a check's input is saved if it has to wait for the result that covers it" {
  message = message_from(4, "request pin 4; reply x 4; step answer: -> x; step verify: pin x ->")
  checked = plan_message(message, 1)
  expect checked.is_least_scratch and checked.plan.scratch_size == 4
}

test "a message with few fields may have more than 64 steps" {
  count = each(64, 65, 200)
  var lines = "request a 2; reply x 2; step s: a -> x;"
  for index in 1..count { lines.add("step check{index}: a ->;") }
  checked = plan_message(message_from(2, lines), 1)
  expect checked.plan.scratch_size == 2 and checked.is_least_scratch == (count <= 64)
}

// Five free fields in a small buffer have the most layouts, and unlinked steps the most orders.
fn five_step_message(seed: u64, temp_count: Int) -> Message {
  var rng = random.new(seed), lines = ""
  var inputs = List<Text>.filled(5, ""), outputs = List.filled_by(5, step => " out{step}")
  for index in 0..5 {
    lines.add("request in{index} {rng.between(2, 3)}; reply out{index} {rng.between(1, 3)};")
    for edit names in inputs {
      if rng.chance(0.6) { names.add(" in{index}") }
    }
  }

  for index in 0..temp_count {
    writer = rng.below(5)
    lines.add("temp key{index} {rng.between(1, 2)};")
    outputs[writer].add(" key{index}")
    if writer < 4 and rng.below(temp_count) < 2 {
      inputs[rng.between(writer + 1, 4)].add(" key{index}")
    }
  }

  for step in 0..5 { lines.add("step s{step}:{inputs[step]} ->{outputs[step]};") }
  message_from(16, lines)
}

test "five steps and five fields a side get the least possible, with any number of working values" {
  temp_count = each(5, 65, 500)
  for seed in 0..20 {
    expect plan_message(five_step_message(u64(seed), temp_count), 100).is_least_scratch
  }
}

// Every key is derived before any is used, as they're listed. Each use also writes a working value,
// and needs 8 + 2 bytes. The first `linked` keys are all derived before any of them can be used.
fn many_keys(count: Int, linked: Int) -> Message {
  var lines = "", uses = ""
  for index in 0..count {
    wait = if index < linked { " after derive0 derive1" } else { "" }
    lines.add("temp key{index} 8; temp room{index} 2; step derive{index}: -> key{index};")
    uses.add("step use{index}{wait}: key{index} -> room{index};")
  }

  message_from(1, lines + uses)
}

test "keys are used one at a time where they can be, and two at a time where they must be" {
  (linked, least) = each((0, 10), (2, 18))
  checked = plan_message(many_keys(8, linked), 1)
  expect checked.is_least_scratch and checked.plan.scratch_size == least
}

test "beyond 64 steps, only a plan that meets one step's need is called the least possible" {
  checked = plan_message(many_keys(33, each(0, 2)), 100)
  expect checked.is_least_scratch == (checked.plan.scratch_size == 10)
  expect checked.plan.scratch_size <= 18
}

fn order_of(plan: Plan) -> List<Int> {
  plan.actions.filter_map(action => if action is :run(step, _, _) { Int(step) } else { none })
}

fn expect_no_needless_reordering(message: Message) {
  plan = plan_message(message, 1).plan
  offsets = plan.offsets.map(offset => Int(offset))
  order = order_of(plan)
  if order.is_sorted() { return }

  expect model.scratch_for(message, offsets, order.sorted()) > plan.scratch_size
  for turn in 1..order.size {
    if order.size > 64 or order[turn - 1] < order[turn] { continue }
    var swapped = copy order
    swapped.swap(turn - 1, turn)
    expect model.scratch_for(message, offsets, swapped) > plan.scratch_size
  }
}

test "steps run out of turn only where that saves scratch" (seed: u64) {
  message = each(random_message(seed, 8, 6), working_message(seed, 6, 12))
  expect_no_needless_reordering(message) catch Problem(_) { return }
}

test "steps run out of turn only to save scratch, even where the search doesn't finish" {
  (max_fields, step_count) = each((20, 30), (20, 64), (20, 65), (200, 12))
  for seed in u64(0)..8 {
    expect_no_needless_reordering(working_message(seed, max_fields, step_count))
  }
}

test "any number of steps run as listed when that takes no more scratch" {
  var lines = "request pin 8; reply ok 1 at 0; step verify: pin -> ok;"
  for index in 1..each(64, 65, 200) { lines.add("step pay{index}: ->;") }
  expect order_of(plan_message(message_from(8, lines), 1).plan).is_sorted()
}

test "a reply has gaps only if forbidding them would take more scratch" {
  field_count = each(14, 24, 70)
  var with_gaps = 0
  for seed in u64(0)..30 {
    message = loose_message(seed, field_count)
    plan = plan_message(message, 1).plan
    if plan.reply_size == field_bytes(message) { continue }
    expect plan_message(forbidding_gaps(message), 1).plan.scratch_size > plan.scratch_size
    with_gaps += 1
  }

  expect with_gaps >= 5
}

test "a pinned reply has gaps only if forbidding them costs scratch or leaves no plan" (seed: u64) {
  message = random_message(seed, 24, 8)
  plan = plan_message(message, 1).plan catch Problem(_) { return }
  if plan.reply_size == field_bytes(message) { return }
  without = plan_message(forbidding_gaps(message), 1).plan catch Problem(_) { return }
  expect without.scratch_size > plan.scratch_size
}

// If this fails, the test of that message in main.tests no longer needs the rule that it names.
test "only the search without gaps closes those of the handmade message" {
  message = message_from(71, needless_gaps_lines)
  expect search(message, Graph.new(message), 1).cost.reply_size > field_bytes(message)
  expect choose(message, 1).cost.reply_size == field_bytes(message)
}

fn sizes_of(plan: Plan) -> (Size, Size) { (plan.scratch_size, plan.reply_size) }

test "twice the default effort doesn't give a worse plan, though its own search does" {
  set_time_limit(180s)
  message = forbidding_gaps(loose_message(7, 13, max_inputs: 3))
  usual = plan_message(message, 100).plan
  expect search(message, Graph.new(message), 200).cost.scratch > usual.scratch_size
  expect sizes_of(plan_message(message, 200).plan) <= sizes_of(usual)
}

// One more unit of effort sends the annealing another way, which may well be a worse one.
test "no effort above the default gives more scratch, or the same and a longer reply" {
  set_time_limit(120s)
  message = loose_message(u64(each(5..8)), 70, max_inputs: 8)
  expect sizes_of(plan_message(message, 101).plan) <= sizes_of(plan_message(message, 100).plan)
}

// With 2 in place of the default effort, many more messages can be tried.
fn expect_higher_effort_keeps_up(message: Message) {
  (usual, higher) = (choose(message, 2, usual_effort: 2), choose(message, 3, usual_effort: 2))
  expect (higher.cost.scratch, higher.cost.reply_size)
    <= (usual.cost.scratch, usual.cost.reply_size)
  if higher.cost.reply_size > field_bytes(message) {
    expect choose(forbidding_gaps(message), 3, usual_effort: 2).cost.scratch > higher.cost.scratch
  }
}

test "a higher effort keeps up with the usual one, and still has no needless gaps" {
  set_time_limit(120s)
  (field_count, max_inputs) = each((14, 4), (24, 2), (70, 2), (70, 8))
  for seed in u64(0)..25 {
    expect_higher_effort_keeps_up(loose_message(seed, field_count, max_inputs))
  }
}

test "a higher effort has no needless gaps, even where only the usual effort can close them" {
  expect_higher_effort_keeps_up(loose_message(323, 14, 4))
}
