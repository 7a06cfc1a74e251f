// Puts steps back in the order that they're listed, as far as that takes no more scratch. The
// searches run a step as soon as it's free, whether or not that saves anything.
import ./assemble
import ./bits { bit, max_members, pop_lowest }
import ./graph { Graph }
import ./message { Message }

// When a request field or a working value is in scratch. Each of these is a set of steps.
data Stay {
  starters: u64 = 0,  // Their results go over the field, or they write the working value.
  users: u64 = 0,     // They read or write it.
  clashes: u64 = 0,   // They need it in scratch even if no later step does.
}

// The steps that are done once this one is, and the bytes in scratch during it and after it.
data Turn { step: Size, done: u64, during: Int, after: Int }

// `order` needs `scratch` bytes. Returns the new order and its scratch, which is never more.
pub fn restore_order(
  message: Message,
  graph: Graph,
  offsets: [Size],
  order: [Size],
  scratch: Int,
) -> (List<Size>, Int) {
  if order.is_sorted() { return (order, scratch) }

  as_listed = order.sorted()
  listed_scratch = assemble.scratch_needed(message, offsets, as_listed)
  if listed_scratch <= scratch { return (as_listed, listed_scratch) }
  if order.size > max_members { return (order, scratch) }
  swap_neighbors(stays_by_step(message, graph, offsets), order)
}

// A bubble sort that skips any swap that would raise the scratch. A step only needs steps that are
// listed above it, so no swap breaks a wait.
fn swap_neighbors(stays: [List<(Stay, Int)>], order: [Size]) -> (List<Size>, Int) {
  var turns: List<Turn> = [Turn { step: 0, done: 0, during: 0, after: 0 }]
  for at, step in order { turns.push(turns[at].then(step, stays)) }

  var has_swapped = true
  while has_swapped {
    has_swapped = false
    for at in 2..turns.size {
      if turns[at - 1].step < turns[at].step { continue }
      first = turns[at - 2].then(turns[at].step, stays)
      second = first.then(turns[at - 1].step, stays)
      if max(first.during, second.during) > peak(turns) { continue }
      (turns[at - 1], turns[at]) = (first, second)
      has_swapped = true
    }
  }

  (turns[1..].map(turn => turn.step), peak(turns))
}

fn peak(turns: [Turn]) -> Int { turns.map(turn => turn.during).max() else 0 }

// Returns the turn in which the step runs next.
fn Turn.then(self, step: Size, stays: [List<(Stay, Int)>]) -> Turn {
  var next = Turn { step, done: @done | bit(step), during: @after, after: @after }
  for (stay, bytes) in stays[step] {
    (was_held, is_held) = (stay.lasts_past(@done), stay.lasts_past(next.done))
    if not was_held and (is_held or stay.clashes & bit(step) != 0) { next.during += bytes }
    next.after += (Int(is_held) - Int(was_held)) * bytes
  }

  next
}

fn Stay.lasts_past(self, done: u64) -> Bool { @starters & done != 0 and @users & ~done != 0 }

// Returns the stays that each step can start or end, with their sizes. Values that stay alike count
// as one, so a swap is quick to try, however many there are.
fn stays_by_step(message: Message, graph: Graph, offsets: [Size]) -> List<List<(Stay, Int)>> {
  var fields = List.filled(message.request.size, Stay {})
  var temps = graph.temp_writers.map(step => Stay { starters: bit(step), clashes: bit(step) })
  for step, node in graph.nodes {
    for field in node.reads { fields[field].users |= bit(step) }
    for temp in node.temps { temps[temp].users |= bit(step) }
  }

  for result, step in graph.writers {
    (first, past) = message.request_under(offsets[result], message.reply[result].size)
    for edit stay in fields[first..past] {
      stay.starters |= bit(step)
      if not message.steps[step].reads_first { stay.clashes |= stay.users & bit(step) }
    }
  }

  var sizes = Map<Stay, Int>(), stays = List.filled(message.steps.size, List<(Stay, Int)>())
  for index, stay in fields { sizes.get_or_insert(stay, 0) += message.request[index].size }
  for index, stay in temps { sizes.get_or_insert(stay, 0) += message.temps[index].size }
  for stay, bytes in sizes {
    var steps = stay.starters | stay.users
    while steps != 0 { stays[pop_lowest(edit steps)].push((stay, bytes)) }
  }

  stays
}
