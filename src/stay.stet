// When the working values and the saved fields are in scratch, in a form that holds for every order
// of the steps. Sets of steps are bit masks, so it takes at most 64 steps.
import ./bits { bit }
import ./graph { Graph }
import ./message { Message }

// Some bytes, and the sets of steps that keep them in scratch.
pub data Stay {
  bytes: Int,
  starters: u64 = 0,  // Their results go over the field, or they write the working value.
  users: u64 = 0,     // They read or write it.
  clashes: u64 = 0,   // They need it in scratch even if no later step does.
}

pub inline fn Stay.lasts_past(self, done: u64) -> Bool {
  @starters & done != 0 and @users & ~done != 0
}

pub fn of_temps(message: Message, graph: Graph) -> List<Stay> {
  var stays = List.filled_by(message.temps.size, temp => {
    writer = bit(graph.temp_writers[temp])
    Stay { bytes: message.temps[temp].size, starters: writer, clashes: writer }
  })

  for step, node in graph.nodes {
    for temp in node.temps { stays[temp].users |= bit(step) }
  }

  merged(stays)
}

// A request field's stay depends on the layout. It never starts if no result goes over the field.
pub fn of_request(message: Message, graph: Graph, offsets: [Size]) -> List<Stay> {
  var stays = message.request.map(field => Stay { bytes: field.size })
  for step, node in graph.nodes {
    for field in node.reads { stays[field].users |= bit(step) }
  }

  for result, step in graph.writers {
    (first, past) = message.request_under(offsets[result], message.reply[result].size)
    for edit stay in stays[first..past] {
      stay.starters |= bit(step)
      if not message.steps[step].reads_first { stay.clashes |= stay.users & bit(step) }
    }
  }

  merged(stays)
}

// Values that stay alike count as one. So a message with few steps is quick to search, however many
// values it has.
fn merged(stays: [Stay]) -> List<Stay> {
  var sizes = Map<(u64, u64, u64), Int>()
  for stay in stays {
    sizes.get_or_insert((stay.starters, stay.users, stay.clashes), 0) += stay.bytes
  }

  sizes.map((steps, bytes) => Stay { bytes, starters: steps.0, users: steps.1, clashes: steps.2 })
}
