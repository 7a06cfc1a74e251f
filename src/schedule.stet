// Orders the steps for a given layout, in linear time. It runs every step that takes no new
// scratch, and only when there's none does it make room for the first step left in a priority list.
// Running such a step early never costs scratch, so some priority list gives the best order.
// Its count of scratch has to agree with three others, which `solution.Cost` lists.
import ./graph { Graph }
import ./message { Message }
import ./solution { Cost, Solution }

// Lower is better. The bytes saved only guide annealing, between layouts that cost the same.
pub data Score { cost: Cost, bytes_saved: Int }

pub Score is Ordered

// A step's result goes over a request field. Unless the field is saved, the step has to wait until
// `readers_allowed` readers are left, which is 1 if the step reads the field first, and
// otherwise 0.
data Overwrite { step: Size, field: Size, readers_allowed: Int }

data FieldState {
  readers_left: Int = 0,
  is_saved: Bool = false,
  read_first_by: Int = -1,
  overwrites: List<Overwrite> = [],
}

data StepState { waits: Int = 0, has_run: Bool = false, overwrites: List<Overwrite> = [] }

// This is the inner loop of the search, so it keeps its lists from one run to the next.
pub type Scheduler {
  pub readonly order: List<Size> = [],
  fields: List<FieldState>,
  steps: List<StepState>,
  temp_uses_left: List<Int>,
  ready: List<Size> = [],
  scratch_in_use: Int = 0,
}

// Orders the steps for one layout, and changes none of its offsets.
pub fn solve(message: Message, graph: Graph, offsets: [Size], priority: [Size]) -> Solution {
  var scheduler = Scheduler.new(message)
  score = scheduler.run(message, graph, offsets, priority)
  Solution { offsets, order: scheduler.order, cost: score.cost }
}

pub fn Scheduler.new(message: Message) -> Scheduler {
  Scheduler {
    fields: List.filled(message.request.size, FieldState {}),
    steps: List.filled(message.steps.size, StepState {}),
    temp_uses_left: List.filled(message.temps.size, 0),
  }
}

// Leaves the steps in `order`. In `priority`, each step has to come after the steps that it needs.
pub fn Scheduler.run(
  edit self,
  message: Message,
  graph: Graph,
  offsets: [Size],
  priority: [Size],
) -> Score {
  @start(message, graph, offsets)
  var scratch = 0, bytes_saved = 0
  for step in priority {
    while @ready.pop() is some(next) {
      if not @steps[next].has_run { @run_step(message, graph, next) }
    }

    if @steps[step].has_run { continue }
    bytes_saved += @save_for(message, step)
    @scratch_in_use += graph.nodes[step].temp_bytes
    scratch = max(scratch, @scratch_in_use)
    @run_step(message, graph, step)
  }

  Score { cost: Cost { scratch, reply_size: message.reply_size(offsets) }, bytes_saved }
}

fn Scheduler.start(edit self, message: Message, graph: Graph, offsets: [Size]) {
  @order.clear()
  @ready.clear()
  @temp_uses_left.copy_from(graph.temp_uses)
  for index, edit field in @fields {
    field.readers_left = graph.reader_counts[index]
    field.is_saved = false
    field.read_first_by = -1
    field.overwrites.clear()
  }

  // This goes backward so that `ready`, a stack, gives the steps in the order that they're listed.
  for index, step in reverse message.steps {
    edit state = @steps[index]
    state.has_run = false
    state.overwrites.clear()
    if step.reads_first {
      for field in graph.nodes[index].reads { @fields[field].read_first_by = index }
    }

    for output in step.outputs {
      :reply(result) = output else continue
      (first, past) = message.request_under(offsets[result], message.reply[result].size)
      for field in first..past {
        readers_allowed = Int(@fields[field].read_first_by == index)
        if @fields[field].readers_left > readers_allowed {
          overwrite = Overwrite { step: index, field, readers_allowed }
          state.overwrites.push(overwrite)
          @fields[field].overwrites.push(overwrite)
        }
      }
    }

    // A step that writes a working value has one wait that never ends, so it's left for its turn.
    node = graph.nodes[index]
    state.waits = node.needs.size + state.overwrites.size + Int(node.temp_bytes > 0)
    if state.waits == 0 { @ready.push(index) }
  }
}

// Saves the fields that the step is waiting for, and returns how many bytes that took.
fn Scheduler.save_for(edit self, message: Message, step: Size) -> Int {
  var bytes = 0
  for at in 0..@steps[step].overwrites.size {
    blocker = @steps[step].overwrites[at]
    edit field = @fields[blocker.field]
    if field.is_saved or field.readers_left <= blocker.readers_allowed { continue }
    field.is_saved = true
    bytes += message.request[blocker.field].size
    for other in field.overwrites {
      if field.readers_left > other.readers_allowed {
        end_wait(edit @steps, edit @ready, other.step)
      }
    }
  }

  @scratch_in_use += bytes
  bytes
}

fn Scheduler.run_step(edit self, message: Message, graph: Graph, step: Size) {
  @steps[step].has_run = true
  @order.push(step)
  for next in graph.nodes[step].feeds { end_wait(edit @steps, edit @ready, next) }
  for temp in graph.nodes[step].temps {
    @temp_uses_left[temp] -= 1
    if @temp_uses_left[temp] == 0 { @scratch_in_use -= message.temps[temp].size }
  }

  for index in graph.nodes[step].reads {
    edit field = @fields[index]
    field.readers_left -= 1
    if field.is_saved {
      if field.readers_left == 0 { @scratch_in_use -= message.request[index].size }
    } else if field.readers_left <= 1 {
      for other in field.overwrites {
        if field.readers_left == other.readers_allowed {
          end_wait(edit @steps, edit @ready, other.step)
        }
      }
    }
  }
}

inline fn end_wait(edit steps: [StepState], edit ready: List<Size>, step: Size) {
  steps[step].waits -= 1
  if steps[step].waits == 0 { ready.push(step) }
}
