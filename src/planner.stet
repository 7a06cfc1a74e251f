// Chooses a plan for a message. Nothing that the search proposes gets out without being checked.
import ./assemble
import ./audit
import ./graph { Graph }
import ./message { Message }
import ./packing
import ./plan { Plan }
import ./schedule { Scheduler }
import ./trial

// The searches count their work and don't watch the clock, so a file always gives the same plan.
const packing_budget = 200_000

pub type Effort = Int where 1 <= it <= 1_000_000

pub type CheckedPlan {
  pub readonly message: Message,
  pub readonly plan: Plan,
  pub readonly is_least_scratch: Bool,  // It's known that no plan needs less.
}

pub fn plan_message(message: Message, effort: Effort) -> CheckedPlan {
  holes = packing.holes(message)
  offsets = packing.first_offsets(message, holes, effort * packing_budget)
  var scheduler = Scheduler.new(message)
  listed = List<Size>.filled_by(message.steps.size, step => step)
  _ = scheduler.run(message, Graph.new(message), offsets, listed)
  plan = assemble.plan(message, offsets, scheduler.order)
  audit.check(message, plan)
  trial.check(message, plan)
  CheckedPlan { message, plan, is_least_scratch: plan.scratch_size == 0 }
}
