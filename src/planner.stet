// Chooses a plan for a message. Nothing that the search proposes gets out without being checked.
import ./anneal
import ./assemble
import ./audit
import ./graph { Graph }
import ./message { Message }
import ./packing
import ./plan { Plan }
import ./trial

// The searches count their work and don't watch the clock, so a file always gives the same plan.
const packing_budget = 200_000
const annealing_budget = 300_000

pub type Effort = Int where 1 <= it <= 1_000_000

pub type CheckedPlan {
  pub readonly message: Message,
  pub readonly plan: Plan,
  pub readonly is_least_scratch: Bool,  // It's known that no plan needs less.
}

pub fn plan_message(message: Message, effort: Effort) -> CheckedPlan {
  holes = packing.holes(message)
  offsets = packing.first_offsets(message, holes, effort * packing_budget)
  best = anneal.search(message, Graph.new(message), holes, offsets, effort * annealing_budget)
  plan = assemble.plan(message, best.offsets, best.order)
  audit.check(message, plan)
  trial.check(message, plan)
  CheckedPlan { message, plan, is_least_scratch: plan.scratch_size == 0 }
}
