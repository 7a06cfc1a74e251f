// Puts steps back in the order that they're listed, as far as that takes no more scratch. The
// searches run a step as soon as it's free, whether or not that saves anything.
// Its count of scratch has to agree with three others, which `solution.Cost` lists.
import ./assemble
import ./bits { bit, max_members, pop_lowest }
import ./graph { Graph }
import ./message { Message }
import ./solution { Cost, Solution }
import ./stay { Stay }

// The steps that are done, and the bytes that they've left in scratch for the others.
data Progress { done: u64 = 0, bytes_held: Int = 0 }

// A step's place in an order, with the bytes that are in scratch while it runs.
data Turn { step: Size, start: Progress, bytes_used: Int }

// The solution keeps its offsets, and its scratch can only go down.
pub fn restore_order(message: Message, graph: Graph, take found: Solution) -> Solution {
  if found.order.is_sorted() { return found }

  as_listed = message.listed_order()
  listed_scratch = assemble.scratch_needed(message, found.offsets, as_listed)
  if listed_scratch <= found.cost.scratch { return reordered(found, as_listed, listed_scratch) }
  if found.order.size > max_members { return found }
  (order, scratch) = swap_neighbors(stays_by_step(message, graph, found.offsets), found.order)
  reordered(found, order, scratch)
}

fn reordered(take found: Solution, take order: List<Size>, scratch: Int) -> Solution {
  Solution { ..found, order, cost: Cost { ..found.cost, scratch } }
}

// A bubble sort that skips any swap that would raise the scratch. A step only needs steps that are
// listed above it, so no swap breaks a wait.
fn swap_neighbors(stays: [List<Stay>], order: [Size]) -> (List<Size>, Int) {
  var progress = Progress {}, turns = List<Turn>()
  for step in order { turns.push(progress.run(step, stays)) }

  var has_swapped = true
  while has_swapped {
    has_swapped = false
    for at in 1..turns.size {
      if turns[at - 1].step < turns[at].step { continue }

      // The same steps are done after the pair either way, so no other turn changes.
      var swapped = copy turns[at - 1].start
      first = swapped.run(turns[at].step, stays)
      second = swapped.run(turns[at - 1].step, stays)
      if max(first.bytes_used, second.bytes_used) > peak(turns) { continue }
      (turns[at - 1], turns[at]) = (first, second)
      has_swapped = true
    }
  }

  (turns.map(turn => turn.step), peak(turns))
}

fn peak(turns: [Turn]) -> Int { turns.map(turn => turn.bytes_used).max() else 0 }

// Runs the step next, and returns its turn.
fn Progress.run(edit self, step: Size, stays: [List<Stay>]) -> Turn {
  var turn = Turn { step, start: self, bytes_used: @bytes_held }
  @done |= bit(step)
  for each in stays[step] {
    (was_held, is_held) = (each.lasts_past(turn.start.done), each.lasts_past(@done))
    if not was_held and (is_held or each.clashes & bit(step) != 0) { turn.bytes_used += each.bytes }
    @bytes_held += (Int(is_held) - Int(was_held)) * each.bytes
  }

  turn
}

// Returns the stays that each step can start or end.
fn stays_by_step(message: Message, graph: Graph, offsets: [Size]) -> List<List<Stay>> {
  var stays = List.filled(message.steps.size, List<Stay>())
  for each in stay.of_request(message, graph, offsets) + stay.of_temps(message, graph) {
    var steps = each.starters | each.users
    while steps != 0 { stays[pop_lowest(edit steps)].push(each) }
  }

  stays
}
