// What the searches hand to each other: a layout, a step order, and the cost of the plan they make.
import ./message { Message }

// Lower is better, and the fields are in order of importance.
//
// An order's scratch is worked out in four modules, since each has to answer a different question
// quickly:
// - assemble takes any order of any size, and its answer is the one that's printed.
// - schedule builds an order as it counts, which is fast enough for every try of annealing.
// - ordering counts for a set of steps, so that the exact search can rule out many orders at once.
// - listed counts for a swap of two steps, without going over the rest.
//
// They must all agree, or a worse plan could win, or "the least possible" could be false. So a
// change to what's kept in scratch goes in all four. The tests of the last three compare each with
// assemble or with src/model.tests.
pub data Cost { scratch: Int, reply_size: Int }

pub Cost is Ordered

// No plan for the message costs less, though there may be none that costs so little.
pub fn Cost.ideal(message: Message) -> Cost {
  Cost { scratch: message.scratch_floor(), reply_size: message.shortest_reply() }
}

pub data Solution {
  offsets: List<Size>,
  order: List<Size>,
  cost: Cost,
  is_optimal: Bool = false,  // It's known that no plan costs less.
}
