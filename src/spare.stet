// Lays a reply out in the buffer's spare room, away from the inputs. Annealing can't be relied on
// to find such a layout, since it moves a field or two at a time, and an input has to be saved
// until the last field has left it.
import ./graph { Graph }
import ./message { Message }
import ./packing { Hole }

// Puts the free fields where no step reads, or else as far toward the reply's limit as they'll go.
// It returns none if it can't fit them either way within `budget`.
pub fn offsets(message: Message, graph: Graph, holes: [Hole], budget: Int) -> List<Size>? {
  pack(message, unread_parts(message, graph, holes), budget)
    else pack_from_end(message, holes, budget)
}

fn unread_parts(message: Message, graph: Graph, holes: [Hole]) -> List<Hole> {
  var parts = List<Hole>()
  for hole in holes {
    var start = hole.start
    (first, past) = message.request_under(hole.start, hole.end - hole.start)
    for index in first..past {
      if graph.reader_counts[index] == 0 { continue }
      input = message.request[index]
      if start < input.offset { parts.push(Hole { start, end: input.offset }) }
      start = input.end()
    }

    if start < hole.end { parts.push(Hole { start, end: hole.end }) }
  }

  parts
}

// Packs the mirror image of the holes, and mirrors the free fields back.
fn pack_from_end(message: Message, holes: [Hole], budget: Int) -> List<Size>? {
  limit = message.max_reply
  mirrored = holes.reversed().map(hole => Hole { start: limit - hole.end, end: limit - hole.start })
  var found = try pack(message, mirrored, budget)
  for field in packing.free_fields(message) {
    found[field] = limit - found[field] - message.reply[field].size
  }

  found
}

// A failure here says nothing about whether the reply fits, so it mustn't reach the user.
fn pack(message: Message, holes: [Hole], budget: Int) -> List<Size>? {
  packing.first_offsets(message, holes, budget) catch _ { none }
}
