// Improves a layout and a step order together, by simulated annealing. It finds good plans for
// messages of any size, but can't tell whether a better one exists.
import random { Rng }
import ./graph { Graph }
import ./layout { Layout }
import ./message { Message }
import ./packing { Hole }
import ./schedule { Scheduler, Score }
import ./solution { Cost, Solution }

// Several short rounds escape a bad start more often than one long round does.
const round_count = 4

// A reply byte weighs little beside a scratch byte, so the reply shrinks as a round ends. The bytes
// saved show progress when the peak doesn't move.
const saved_weight = 0.3
const reply_weight = 0.03
const last_temperature = 0.01

type State { layout: Layout, priority: List<Size>, score: Score }

// Returns the solution with the best score, and that score. `offsets` is any layout that fits, and
// `budget` limits the work.
pub fn search(
  message: Message,
  graph: Graph,
  holes: [Hole],
  take offsets: List<Size>,
  budget: Int,
) -> (Solution, Score) {
  var scheduler = Scheduler.new(message), rng = random.new(0)
  priority = message.listed_order()
  score = scheduler.run(message, graph, offsets, priority)
  var best = Solution { offsets, order: scheduler.order, cost: score.cost }, best_score = score
  var current = State { layout: Layout.new(message, holes, offsets), priority, score }
  var proposal = copy current

  ideal = Score { cost: Cost.ideal(message), bytes_saved: 0 }
  round_length = budget / (round_count * work_per_try(message))
  movable_bytes = message.request_size() + message.temps.sum(temp => Int(temp.size))
  first_temperature =
    0.3 * F64(movable_bytes + 1) / F64(message.request.size + message.temps.size + 1)
  cooling = (last_temperature / first_temperature).pow(1.0 / F64(round_length))
  for _ in 0..round_count {
    var temperature = first_temperature
    for _ in 0..round_length {
      if best_score == ideal { return (best, best_score) }
      temperature *= cooling
      proposal.copy_from(current)
      if not proposal.perturb(message, graph, holes, edit rng) { continue }
      proposal.layout.write_offsets(edit offsets)
      proposal.score = scheduler.run(message, graph, offsets, proposal.priority)
      if proposal.score < best_score {
        best = Solution { offsets, order: scheduler.order, cost: proposal.score.cost }
        best_score = proposal.score
      }

      rise = energy(proposal.score) - energy(current.score)
      if rise <= 0.0 or rng.chance((-rise / temperature).exp()) {
        swap(edit current, edit proposal)
      }
    }
  }

  (best, best_score)
}

fn work_per_try(message: Message) -> Int {
  fields = message.request.size + message.reply.size + message.temps.size
  1 + fields + message.steps.sum(step => 1 + step.inputs.size + step.after.size)
}

fn energy(score: Score) -> F64 {
  Cost { scratch, reply_size } = score.cost
  F64(scratch) + saved_weight * F64(score.bytes_saved) + reply_weight * F64(reply_size)
}

fn State.copy_from(edit self, other: State) {
  @layout.copy_from(other.layout)
  @priority.copy_from(other.priority)
  @score = other.score
}

// Makes a random change, and returns false if the fields no longer fit.
fn State.perturb(edit self, message: Message, graph: Graph, holes: [Hole], edit rng: Rng) -> Bool {
  count = @layout.free_count()
  if count == 0 or (@score.cost.scratch > 0 and rng.below(5) == 0) {
    @reprioritize(graph, edit rng)
    return true
  }

  // Between full holes, fields of different sizes can only trade places several at a time.
  loop {
    if rng.below(2) == 0 {
      @layout.exchange(rng.below(count), rng.below(count))
    } else {
      edge = random_edge(message, edit rng)
      @layout.relocate(holes, rng.below(count), edge, ends_there: rng.below(2) == 0)
    }

    if rng.below(4) != 0 { break }
  }

  limit = match rng.below(4) {
    0 => Int(message.max_reply)
    1 => @score.cost.reply_size - 1
    else => @score.cost.reply_size
  }

  @layout.settle(holes, limit)
}

// What a field overwrites changes only at the edges of request fields, so most moves aim for one.
fn random_edge(message: Message, edit rng: Rng) -> Int {
  pick = rng.below(message.request.size + 1)
  field = message.request.get(pick) else return rng.between(0, message.max_reply)
  if rng.below(2) == 0 { field.offset } else { field.end() }
}

// Moves a step toward a random position, but not past a step that it needs or feeds.
fn State.reprioritize(edit self, graph: Graph, edit rng: Rng) {
  var at = rng.below(@priority.size)
  target = rng.below(@priority.size)
  node = graph.nodes[@priority[at]]
  while at != target {
    (next, barriers) = if target < at { (at - 1, node.needs[..]) } else { (at + 1, node.feeds[..]) }
    if barriers.has(@priority[next]) { break }
    @priority.swap(at, next)
    at = next
  }
}
