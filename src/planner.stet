// Chooses a plan for a message. Nothing that the search proposes gets out without being checked.
import ./anneal
import ./assemble
import ./audit
import ./exhaust
import ./graph { Graph }
import ./listed
import ./message { Message }
import ./packing { Hole }
import ./plan { Plan }
import ./rules
import ./schedule
import ./solution { Cost, Solution }
import ./spare
import ./trial
import ./wipe

// The searches count their work and don't watch the clock, so a file always gives the same plan.
const packing_budget = 200_000
const exhaustive_budget = 1_000_000

pub type Effort = Int where 1 <= it <= 1_000_000

pub const default_effort = 100

pub type CheckedPlan {
  pub readonly message: Message,
  pub readonly plan: Plan,
  pub readonly is_least_scratch: Bool,  // It's known that no plan needs less.
}
  claim rules.is_safe(@message, @plan)

pub fn plan_message(message: Message, effort: Effort) -> CheckedPlan {
  claim if succeeds { result.message == message }
  claim if succeeds {
    any trial.check(_, tried) returned _ { tried == result.plan }
  }

  claim if fails packing.Problem(problem) { packing.is_real(message, problem) }

  best = choose(message, effort)
  plan = wipe.with_wipes(message, assemble.plan(message, best.offsets, best.order))
  audit.check(message, plan)
  trial.check(message, plan)

  // The search only ruled out plans that beat its own cost, so this plan has to meet that cost.
  least = if best.is_optimal { best.cost.scratch } else { message.scratch_floor() }
  CheckedPlan { message, plan, is_least_scratch: plan.scratch_size == least }
}

// A search that doesn't finish can do better with less effort, or with fewer layouts to try. So two
// rules each call for more searches:
// - The floor: a higher effort never does worse than the usual one.
// - No needless gaps: a reply only has gaps if this would do worse with gaps forbidden.
//
// Up to four searches run, and `keep_better` picks the winner. Tests pass a low `usual_effort` to
// save time.
fn choose(message: Message, effort: Effort, usual_effort: Effort = default_effort) -> Solution {
  claim if fails packing.Problem(problem) { packing.is_real(message, problem) }

  // 1. The search that was asked for.
  graph = Graph.new(message)
  var best = search(message, graph, effort)
  if best.is_optimal { return best }

  // 2. The floor needs the usual effort's search.
  has_floor = effort > usual_effort
  usual = if has_floor { search_or_none(message, graph, usual_effort) } else { none }
  keep_better(edit best, usual)

  // 3. Either rule may need the usual effort's search without gaps. The usual effort would make it
  // for its own plan, and this effort would make it as its floor if gaps were forbidden.
  is_for_floor = usual is some(found) and may_lose_gaps(message, found)
  is_for_gaps = has_floor and may_lose_gaps(message, best)
  if is_for_floor or is_for_gaps {
    keep_better(edit best, search_without_gaps(message, graph, usual_effort))
  }

  // 4. Gaps that are still there have to beat this effort's search without them.
  if may_lose_gaps(message, best) {
    keep_better(edit best, search_without_gaps(message, graph, effort))
  }

  best
}

// The lower cost wins. A tie goes to the earlier result, unless the later is known to be optimal.
fn keep_better(edit best: Solution, later: Solution?) {
  if later is some(found) and (found.cost < best.cost or found.is_optimal) { best = found }
}

// It has gaps, and neither a pin nor a finished search shows that it needs them.
fn may_lose_gaps(message: Message, found: Solution) -> Bool {
  total = message.sum_of_reply_fields()
  found.cost.reply_size > total and message.shortest_reply() == total and not found.is_optimal
}

fn search_without_gaps(message: Message, graph: Graph, effort: Effort) -> Solution? {
  found = try search_or_none(message.without_gaps(), graph, effort)

  // Even if that search finished, gaps might still save scratch.
  Solution { ..found, is_optimal: false }
}

// For a message that already has a plan, so a failure here mustn't reach the user.
fn search_or_none(message: Message, graph: Graph, effort: Effort) -> Solution? {
  search(message, graph, effort) catch _ { none }
}

// One search anneals, looks exhaustively for something better, and then tries the in-place layout
// if there may still be a better plan.
fn search(message: Message, graph: Graph, effort: Effort) -> Solution {
  claim if fails packing.Problem(problem) { packing.is_real(message, problem) }

  holes = packing.holes(message)
  in_place = spare.in_place_offsets(message, graph, holes)
  offsets = packing.first_offsets(message, holes, effort * packing_budget) catch problem {
    copy in_place else fail problem
  }

  good = good_solution(message, graph, holes, offsets, effort)
  exact = exhaust.search(message, graph, holes, good, effort * exhaustive_budget)
  var best = finish(message, graph, exact)
  if best.is_optimal { return best }

  // This comes last, since a better start can lead a search that doesn't finish to a worse end.
  layout = in_place else return best
  placed = schedule.solve(message, graph, layout, message.listed_order())
  keep_better(edit best, finish(message, graph, placed))
  best
}

// Restoring the order can lower the scratch, so it's done before any two results are compared.
fn finish(message: Message, graph: Graph, take found: Solution) -> Solution {
  var restored = listed.restore_order(message, graph, found)
  if restored.cost == Cost.ideal(message) { restored.is_optimal = true }
  restored
}

// Anneals from the first layout, which keeps the reply short. If that may need more scratch than
// the least, it also anneals from one in the spare room.
fn good_solution(
  message: Message,
  graph: Graph,
  holes: [Hole],
  first_layout: [Size],
  effort: Effort,
) -> Solution {
  budget = effort * annealing_budget(message)
  (short, short_score) = anneal.search(message, graph, holes, first_layout, budget)
  if short.cost.scratch == message.scratch_floor() { return short }

  spare_layout = spare.offsets(message, graph, holes, effort * packing_budget) else return short
  if spare_layout == first_layout { return short }
  (roomy, roomy_score) = anneal.search(message, graph, holes, spare_layout, budget)
  if roomy_score < short_score { roomy } else { short }
}

// With few fields and steps there are few plans, and the exhaustive search will cover them anyway.
fn annealing_budget(message: Message) -> Int {
  15 * min(max(message.reply.size, message.steps.size), 12).pow(4)
}
