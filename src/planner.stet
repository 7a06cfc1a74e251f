// Chooses a plan for a message. Nothing that the search proposes gets out without being checked.
import ./anneal
import ./assemble
import ./audit
import ./exhaust
import ./graph { Graph }
import ./listed
import ./message { Message }
import ./packing { Hole }
import ./plan { Plan }
import ./rules
import ./schedule
import ./solution { Cost, Solution }
import ./spare
import ./trial
import ./wipe

// The searches count their work and don't watch the clock, so a file always gives the same plan.
const packing_budget = 200_000
const exhaustive_budget = 1_000_000

pub type Effort = Int where 1 <= it <= 1_000_000

pub const default_effort = 100

pub type CheckedPlan {
  pub readonly message: Message,
  pub readonly plan: Plan,
  pub readonly is_least_scratch: Bool,  // It's known that no plan needs less.
}
  claim rules.is_safe(@message, @plan)

pub fn plan_message(message: Message, effort: Effort) -> CheckedPlan {
  claim if succeeds { result.message == message }
  claim if succeeds {
    any trial.check(_, tried) returned _ { tried == result.plan }
  }

  claim if fails packing.Problem(problem) { packing.is_real(message, problem) }

  best = choose(message, effort)
  plan = wipe.with_wipes(message, assemble.plan(message, best.offsets, best.order))
  audit.check(message, plan)
  trial.check(message, plan)

  // The search only ruled out plans that beat its own cost, so this plan has to meet that cost.
  floor = if best.is_optimal { best.cost.scratch } else { message.scratch_floor() }
  CheckedPlan { message, plan, is_least_scratch: plan.scratch_size == floor }
}

// A search that doesn't finish can do better with less effort, or with fewer layouts to try. So it
// also has to beat one at the usual effort, and it only keeps its gaps if forbidding them does
// worse. Tests pass a low `usual_effort` to save time.
fn choose(message: Message, effort: Effort, usual_effort: Effort = default_effort) -> Solution {
  claim if fails packing.Problem(problem) { packing.is_real(message, problem) }

  graph = Graph.new(message)
  var best = search(message, graph, effort)
  if effort > usual_effort and not best.is_optimal {
    usual = search_or_none(message, graph, usual_effort)
    if usual is some(found) and (found.is_optimal or found.cost < best.cost) { best = found }

    // The usual effort would try this for its own plan, even if the best so far has no gaps.
    if may_lose_gaps(message, best) or (usual is some(found) and may_lose_gaps(message, found)) {
      try_without_gaps(edit best, message, graph, usual_effort)
    }
  }

  if may_lose_gaps(message, best) { try_without_gaps(edit best, message, graph, effort) }
  best
}

// It has gaps, and neither a pin nor a finished search shows that it needs them.
fn may_lose_gaps(message: Message, found: Solution) -> Bool {
  total = message.sum_of_reply_fields()
  found.cost.reply_size > total and message.shortest_reply() == total and not found.is_optimal
}

fn try_without_gaps(edit best: Solution, message: Message, graph: Graph, effort: Effort) {
  found = search_or_none(message.without_gaps(), graph, effort) else return

  // Even if that search finished, gaps might still save scratch.
  if found.cost < best.cost { best = Solution { ..found, is_optimal: false } }
}

// For a message that already has a plan, so a failure here mustn't reach the user.
fn search_or_none(message: Message, graph: Graph, effort: Effort) -> Solution? {
  search(message, graph, effort) catch _ { none }
}

fn search(message: Message, graph: Graph, effort: Effort) -> Solution {
  claim if fails packing.Problem(problem) { packing.is_real(message, problem) }

  holes = packing.holes(message)
  in_place = spare.in_place_offsets(message, graph, holes)
  offsets = packing.first_offsets(message, holes, effort * packing_budget) catch problem {
    copy in_place else fail problem
  }

  good = good_solution(message, graph, holes, offsets, effort)
  exact = exhaust.search(message, graph, holes, good, effort * exhaustive_budget)
  found = finish(message, graph, exact)
  if found.is_optimal { return found }

  // This comes last, since a better start can lead a search that doesn't finish to a worse end.
  layout = in_place else return found
  placed = finish(message, graph, schedule.solve(message, graph, layout, message.listed_order()))
  if placed.cost < found.cost { placed } else { found }
}

// Restoring the order can lower the scratch, so it's done before any two results are compared.
fn finish(message: Message, graph: Graph, take found: Solution) -> Solution {
  var restored = listed.restore_order(message, graph, found)
  if restored.cost == Cost.ideal(message) { restored.is_optimal = true }
  restored
}

// Anneals from the first layout, which keeps the reply short. If that may need more scratch than
// the least, it also anneals from one in the spare room.
fn good_solution(
  message: Message,
  graph: Graph,
  holes: [Hole],
  first_layout: [Size],
  effort: Effort,
) -> Solution {
  budget = effort * annealing_budget(message)
  (short, short_score) = anneal.search(message, graph, holes, first_layout, budget)
  if short.cost.scratch == message.scratch_floor() { return short }

  spare_layout = spare.offsets(message, graph, holes, effort * packing_budget) else return short
  if spare_layout == first_layout { return short }
  (roomy, roomy_score) = anneal.search(message, graph, holes, spare_layout, budget)
  if roomy_score < short_score { roomy } else { short }
}

// With few fields and steps there are few plans, and the exhaustive search will cover them anyway.
fn annealing_budget(message: Message) -> Int {
  15 * min(max(message.reply.size, message.steps.size), 12).pow(4)
}
