// Turns a choice of offsets and a step order into a plan, by adding the saves that they need.
import ./message { FieldId, Message }
import ./plan { Action, Place, Plan }
import ./scratch { Scratch }

pub fn plan(message: Message, offsets: [Size], order: [Size]) -> Plan {
  last_read = last_reads(message, order)
  (saves, scratch_size) = needed_saves(message, offsets, order, last_read)
  var scratch = Scratch.new(scratch_size), actions = List<Action>()
  var places = message.request.map(field => Place { area: :buffer, offset: field.offset })
  for turn, step in order {
    for field in saves[turn] {
      (offset, slides) = scratch.allocate(field, message.request[field].size)
      for slide in slides { save(edit actions, edit places, slide.field, slide.to) }
      save(edit actions, edit places, field, offset)
    }

    inputs = message.steps[step].inputs
    sources = inputs.map(input => place_of(input, places, offsets))
    targets = message.steps[step].outputs.map(output => place_of(output, places, offsets))
    actions.push(:run(step, sources, targets))
    for input in inputs {
      if input is :request(field) and last_read[field] == turn and places[field].area is :scratch {
        scratch.free(places[field].offset)
      }
    }
  }

  // This comes last, since a gap may hold an input until then.
  actions.append(clear_gaps(message, offsets))
  Plan { offsets, reply_size: message.reply_size(offsets), scratch_size, actions }
}

// Returns the turn at which each request field is last read, or -1 if it never is.
fn last_reads(message: Message, order: [Size]) -> List<Int> {
  var last_read = List.filled(message.request.size, -1)
  for turn, step in order {
    for input in message.steps[step].inputs {
      if input is :request(field) { last_read[field] = turn }
    }
  }

  last_read
}

// Returns the fields to save just before each turn, and the most bytes that are saved at one time.
fn needed_saves(
  message: Message,
  offsets: [Size],
  order: [Size],
  last_read: [Int],
) -> (List<List<Size>>, Size) {
  var saves = List<List<Size>>(), is_saved = List.filled(message.request.size, false)
  var freed_after = List.filled(order.size, 0), live = 0, peak = 0
  for turn, index in order {
    step = message.steps[index]
    needed_from = if step.reads_first { turn + 1 } else { turn }
    var fields = List<Size>()
    for output in step.outputs {
      :reply(result) = output else continue
      (first, past) = message.request_under(offsets[result], message.reply[result].size)
      for field in first..past {
        if is_saved[field] or last_read[field] < needed_from { continue }
        is_saved[field] = true
        fields.push(field)
        live += message.request[field].size
        freed_after[last_read[field]] += message.request[field].size
      }
    }

    // With the longest stay at the bottom, the free space tends to remain in one piece.
    fields.sort_by(field => -last_read[field])
    saves.push(fields)
    peak = max(peak, live)
    live -= freed_after[turn]
  }

  (saves, peak)
}

fn save(edit actions: List<Action>, edit places: [Place], field: Size, to: Size) {
  actions.push(:save(field, places[field], to))
  places[field] = Place { area: :scratch, offset: to }
}

fn place_of(id: FieldId, request_places: [Place], offsets: [Size]) -> Place {
  match id {
    :request(field) => request_places[field]
    :reply(field) => Place { area: :buffer, offset: offsets[field] }
  }
}

fn clear_gaps(message: Message, offsets: [Size]) -> List<Action> {
  var actions = List<Action>(), end: Size = 0
  for field in List.filled_by(offsets.size, index => index).sorted_by(index => offsets[index]) {
    if offsets[field] > end { actions.push(:zero(end, offsets[field] - end)) }
    end = offsets[field] + message.reply[field].size
  }

  actions
}
