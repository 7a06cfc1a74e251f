// Lays a reply out where it costs no scratch, in the buffer's spare room or over inputs that are
// just finished. Annealing can't be relied on to find such a layout, since it moves a field or two
// at a time, and an input has to be saved until the last field has left it.
import ./graph { Graph }
import ./message { Message, Offset }
import ./packing { Hole }

// Puts the free fields where no step reads, or else as far toward the reply's limit as they'll go.
// It returns none if it can't fit them either way within `budget`.
pub fn offsets(message: Message, graph: Graph, holes: [Hole], budget: Int) -> List<Size>? {
  pack(message, unread_parts(message, graph, holes), budget)
    else pack_from_end(message, holes, budget)
}

// Puts each free field on its own input if it can, and the others side by side in the first stretch
// that no step reads and that holds them all. It returns none if there's no such stretch.
pub fn in_place_offsets(message: Message, graph: Graph, holes: [Hole]) -> List<Size>? {
  var found = List<Size>.filled(message.reply.size, 0), others = List<Size>()
  for index, field in message.reply {
    match field.pin else own_input_offset(message, graph, holes, index) {
      some(offset) => found[index] = offset
      none => others.push(index)
    }
  }

  if others.is_empty() { return found }
  bytes = others.sum(field => Int(message.reply[field].size))
  parts = unread_parts(message, graph, holes)
  var next = (try parts.first_where(part => part.end - part.start >= bytes)).start
  for field in others {
    found[field] = next
    next += message.reply[field].size
  }

  found
}

// A reply field has its own input if a `reads_first` step makes it, and no other, from one request
// field of its size that no other step reads. That input has to be in a hole, too.
fn own_input_offset(message: Message, graph: Graph, holes: [Hole], field: Size) -> Offset? {
  writer = graph.writers[field]
  step = message.steps[writer]
  [index] = graph.nodes[writer].reads else return none
  input = message.request[index]
  if not step.reads_first or graph.reader_counts[index] > 1 { return none }
  if input.size != message.reply[field].size { return none }
  if step.outputs.any(output => output is :reply(other) and other != field) { return none }

  hole = try holes.get(holes.partition_point(each => each.end < input.end()))
  if hole.start <= input.offset { input.offset } else { none }
}

fn unread_parts(message: Message, graph: Graph, holes: [Hole]) -> List<Hole> {
  var parts = List<Hole>()
  for hole in holes {
    var start = hole.start
    (first, past) = message.request_under(hole.start, hole.end - hole.start)
    for index in first..past {
      if graph.reader_counts[index] == 0 { continue }
      input = message.request[index]
      if start < input.offset { parts.push(Hole { start, end: input.offset }) }
      start = input.end()
    }

    if start < hole.end { parts.push(Hole { start, end: hole.end }) }
  }

  parts
}

// Packs the mirror image of the holes, and mirrors the free fields back.
fn pack_from_end(message: Message, holes: [Hole], budget: Int) -> List<Size>? {
  limit = message.max_reply
  mirrored = holes.reversed().map(hole => Hole { start: limit - hole.end, end: limit - hole.start })
  var found = try pack(message, mirrored, budget)
  for field in packing.free_fields(message) {
    found[field] = limit - found[field] - message.reply[field].size
  }

  found
}

// A failure here says nothing about whether the reply fits, so it mustn't reach the user.
fn pack(message: Message, holes: [Hole], budget: Int) -> List<Size>? {
  packing.first_offsets(message, holes, budget) catch _ { none }
}
