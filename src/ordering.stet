// Decides exactly whether some step order stays within a scratch limit. Sets of steps and of
// request fields are bit masks, so it takes at most 64 of each.
// Its count of scratch has to agree with three others, which `solution.Cost` lists.
import ./bits { bit, max_members, pop_lowest }
import ./dead_ends { DeadEnds }
import ./graph { Graph }
import ./message { Message }
import ./stay { Stay }

// What's in scratch depends only on which steps have run, and not on their order. So the search
// visits each set of steps at most once.
pub type OrderSearch {
  // for each step, the fields under its results
  pub overwrites: [u64; max_members] = [0; max_members],
  pub readonly order: List<Size> = [],
  pub work_left: Int,
  all_steps: u64 = 0,
  reads_first: u64 = 0,
  temp_writers: u64 = 0,
  reads: [u64; max_members] = [0; max_members],
  needs: [u64; max_members] = [0; max_members],
  sizes: [Int; max_members] = [0; max_members],
  temp_bytes: [Int; max_members] = [0; max_members],  // what each step writes
  temp_stays: List<Stay>,
  floor: Int,
  dead_ends: DeadEnds<u64> = DeadEnds.new(state_bytes: 8),
}

pub data OutOfWork {}

// The request fields that have at least one reader left, and those that have at least two.
data Demand { once: u64, twice: u64 }

pub fn OrderSearch.new(message: Message, graph: Graph, budget: Int) -> OrderSearch {
  require message.steps.size <= max_members, message.request.size <= max_members

  var search = OrderSearch {
    work_left: budget,
    temp_stays: stay.of_temps(message, graph),
    floor: message.scratch_floor(),
  }

  for index, field in message.request { search.sizes[index] = field.size }
  for step, node in graph.nodes {
    search.all_steps |= bit(step)
    if message.steps[step].reads_first { search.reads_first |= bit(step) }
    for field in node.reads { search.reads[step] |= bit(field) }
    for earlier in node.needs { search.needs[step] |= bit(earlier) }
    if node.temp_bytes > 0 { search.temp_writers |= bit(step) }
    search.temp_bytes[step] = node.temp_bytes
  }

  search
}

// If it returns true, `order` has an order that needs at most `limit` bytes of scratch.
pub fn OrderSearch.find(edit self, limit: Int) -> Bool {
  if limit < @floor { return false }
  @order.clear()
  @dead_ends.clear()
  @finish(@all_steps, 0, limit)
}

pub fn OrderSearch.spend(edit self, work: Int) {
  @work_left -= work
  if @work_left < 0 { fail OutOfWork {} }
}

fn OrderSearch.finish(edit self, steps: u64, already_overwritten: u64, limit: Int) -> Bool {
  (left, overwritten, demand) = @run_free_steps(steps, already_overwritten)
  if left == 0 { return true }
  if not @dead_ends.add(left) { return false }

  steps_run = @order.size
  @spend(@temp_stays.size)
  in_scratch = @bytes_in(overwritten & demand.once) + @temp_bytes_held(left)
  var candidates = left
  while candidates != 0 {
    step = pop_lowest(edit candidates)
    if @needs[step] & left != 0 { continue }
    arriving = @bytes_in(@endangered(step, demand) & ~overwritten) + @temp_bytes[step]
    if in_scratch + arriving > limit { continue }
    @order.push(step)
    if @finish(left & ~bit(step), overwritten | @overwrites[step], limit) { return true }
    @order.truncate(steps_run)
  }

  false
}

// Runs every step that takes no new scratch, since waiting can't make such a step any cheaper.
fn OrderSearch.run_free_steps(
  edit self,
  steps: u64,
  already_overwritten: u64,
) -> (u64, u64, Demand) {
  var left = steps, overwritten = already_overwritten
  loop {
    @spend(4 + left.count_ones())
    demand = @demand_of(left)
    before = left
    var candidates = left & ~@temp_writers
    while candidates != 0 {
      step = pop_lowest(edit candidates)
      if (@needs[step] & left) | (@endangered(step, demand) & ~overwritten) == 0 {
        @order.push(step)
        left &= ~bit(step)
        overwritten |= @overwrites[step]
      }
    }

    if left == before { return (left, overwritten, demand) }
  }
}

// Returns the fields that the step would overwrite while they're still needed.
inline fn OrderSearch.endangered(self, step: Int, demand: Demand) -> u64 {
  finished = if @reads_first & bit(step) != 0 { @reads[step] & ~demand.twice } else { 0 }
  @overwrites[step] & demand.once & ~finished
}

fn OrderSearch.demand_of(self, steps: u64) -> Demand {
  var demand = Demand { once: 0, twice: 0 }, left = steps
  while left != 0 {
    fields = @reads[pop_lowest(edit left)]
    demand.twice |= demand.once & fields
    demand.once |= fields
  }

  demand
}

// Returns the size of the working values that have been written, and that some step left will read.
fn OrderSearch.temp_bytes_held(self, left: u64) -> Int {
  @temp_stays.sum(each => if each.lasts_past(~left) { each.bytes } else { 0 })
}

fn OrderSearch.bytes_in(self, fields: u64) -> Int {
  var total = 0, left = fields
  while left != 0 { total += @sizes[pop_lowest(edit left)] }
  total
}
