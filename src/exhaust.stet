// Looks for a plan that beats a given one, by branch and bound over every layout that could matter.
// It places the free fields from left to right. Placing one never lowers the scratch that's needed,
// so it abandons a partial layout as soon as no step order makes it good enough.
import ./bits { bit, max_members, pop_lowest }
import ./graph { Graph }
import ./message { Message }
import ./ordering { OrderSearch, OutOfWork }
import ./packing { Hole }
import ./schedule
import ./solution { Solution }

type Search {
  message: read Message,
  graph: read Graph,
  holes: [Hole],
  orders: OrderSearch,
  offsets: List<Size>,
  best: Solution,
  pinned_end: Int = 0,
}

// The free fields that are still to be placed, all of which go at `start` or later.
data Rest { fields: u64, bytes: Int, start: Int }

// Returns the best solution that it found, which is marked as optimal if the search finished.
pub fn search(
  message: Message,
  graph: Graph,
  holes: [Hole],
  take best: Solution,
  budget: Int,
) -> Solution {
  counts = [message.request.size, message.reply.size, message.steps.size]
  if counts.any(count => count > max_members) { return best }

  orders = OrderSearch.new(message, graph, budget)
  var state = Search { message, graph, holes, orders, offsets: best.offsets, best }
  var rest = Rest { fields: 0, bytes: 0, start: 0 }
  for index, field in message.reply {
    if field.pin is some(offset) {
      state.orders.overwrites[graph.writers[index]] |= state.inputs_under(offset, field.size)
      state.pinned_end = max(state.pinned_end, offset + field.size)
    } else {
      rest.fields |= bit(index)
      rest.bytes += field.size
    }
  }

  state.complete(rest) catch OutOfWork(_) { return state.best }
  Solution { ..state.best, is_optimal: true }
}

fn Search.complete(edit self, rest: Rest) {
  reply_size = @shortest_reply(rest) else return
  while @orders.find(@best.cost.scratch - Int(reply_size >= @best.cost.reply_size)) {
    if rest.fields != 0 {
      var fields = rest.fields
      while fields != 0 { @place_next(pop_lowest(edit fields), rest) }
      return
    }

    @best = schedule.solve(@message, @graph, @offsets, @orders.order)
  }
}

// Tries the field as the leftmost of the rest. Moving it to the right only helps when that uncovers
// an input, so it skips from the end of one input to the end of the next.
fn Search.place_next(edit self, field: Size, rest: Rest) {
  size = @message.reply[field].size
  writer = @graph.writers[field]
  before = @orders.overwrites[writer]
  for hole in @holes {
    var start = max(rest.start, hole.start)
    while start + size <= hole.end {
      @orders.spend(2 + @holes.size)
      inputs = @inputs_under(start, size)
      @offsets[field] = start
      @orders.overwrites[writer] = before | inputs
      @complete(Rest {
        fields: rest.fields & ~bit(field),
        bytes: rest.bytes - size,
        start: start + size,
      })

      @orders.overwrites[writer] = before
      if inputs == 0 { return }
      start = @message.request[inputs.trailing_zeros()].end()
    }
  }
}

// Returns the request fields in the range that some step reads.
fn Search.inputs_under(self, start: Int, size: Int) -> u64 {
  (first, past) = @message.request_under(start, size)
  var inputs: u64 = 0
  for field in first..past {
    if @graph.reader_counts[field] > 0 { inputs |= bit(field) }
  }

  inputs
}

// Returns the reply's size if the rest could be poured into the holes, or none if it would
// overflow.
fn Search.shortest_reply(self, rest: Rest) -> Int? {
  if rest.fields == 0 { return max(rest.start, @pinned_end) }
  var bytes = rest.bytes
  for hole in @holes {
    start = max(rest.start, hole.start)
    if start + bytes <= hole.end { return max(start + bytes, @pinned_end) }
    if start < hole.end { bytes -= hole.end - start }
  }

  none
}
