// Turns a choice of offsets and a step order into a plan, by adding the saves that they need and
// finding room for the working values.
// Its count of scratch has to agree with three others, which `solution.Cost` lists.
import ./message { FieldId, Message }
import ./plan { Action, Place, Plan, in_buffer, in_scratch }
import ./scratch { Scratch }

// There's one for each request field, reply field and working value, in that order.
data Value {
  id: FieldId,
  place: Place?,         // A working value has none until it's given room.
  written_at: Int = -1,  // the turn that writes it, if any does
  last_used: Int = -1,   // the last turn that reads or writes it, if any does
}

pub fn plan(message: Message, offsets: [Size], order: [Size]) -> Plan {
  var values = first_values(message, offsets, order)
  (arrivals, scratch_size) = scratch_arrivals(message, offsets, order, values)
  var scratch = Scratch.new(scratch_size), actions = List<Action>()
  for turn, index in order {
    for arrival in arrivals[turn] {
      (offset, moves) = scratch.allocate(arrival, message.size_of(values[arrival].id))
      for move in moves {
        values[move.value].put_in_scratch(move.to, turn, edit actions)
      }

      values[arrival].put_in_scratch(offset, turn, edit actions)
    }

    step = message.steps[index]
    sources = step.inputs.map(input => values[position(message, input)].current_place())
    targets = step.outputs.map(output => values[position(message, output)].current_place())
    actions.push(:run(index, sources, targets))

    // Freeing from the top down spares the scratch from shifting the slots that are about to go.
    finished = (step.inputs + step.outputs).filter_map(id => {
      values[position(message, id)].freed_offset(turn)
    })

    for offset in reverse finished.sorted() { scratch.free(offset) }
  }

  // This comes last, since a gap may hold an input until then.
  actions.append(clear_gaps(message, offsets))
  if not message.temps.is_empty() { actions.push(:zero(in_scratch(0), scratch_size)) }
  Plan { offsets, reply_size: message.reply_size(offsets), scratch_size, actions }
}

// Returns the `scratch_size` of that plan, without making it.
pub fn scratch_needed(message: Message, offsets: [Size], order: [Size]) -> Size {
  scratch_arrivals(message, offsets, order, first_values(message, offsets, order)).1
}

fn first_values(message: Message, offsets: [Size], order: [Size]) -> List<Value> {
  var values = List<Value>()
  for index, field in message.request {
    values.push(Value { id: :request(index), place: in_buffer(field.offset) })
  }

  for index, offset in offsets {
    values.push(Value { id: :reply(index), place: in_buffer(offset) })
  }

  for index in 0..message.temps.size { values.push(Value { id: :temp(index), place: none }) }
  for turn, index in order {
    step = message.steps[index]
    for id in step.outputs { values[position(message, id)].written_at = turn }
    for id in step.inputs + step.outputs { values[position(message, id)].last_used = turn }
  }

  values
}

// Returns the position of its Value.
fn position(message: Message, id: FieldId) -> Size {
  match id {
    :request(field) => field
    :reply(field) => message.request.size + field
    :temp(temp) => message.request.size + message.reply.size + temp
  }
}

// Returns the values that need room just before each turn, which are its saves and then the working
// values that it writes, and the most bytes that are in scratch at one time.
fn scratch_arrivals(
  message: Message,
  offsets: [Size],
  order: [Size],
  values: [Value],
) -> (List<List<Size>>, Size) {
  var arrivals = List<List<Size>>(), is_saved = List.filled(message.request.size, false)
  var freed_after = List.filled(order.size, 0), live = 0, peak = 0
  for turn, index in order {
    step = message.steps[index]
    needed_from = if step.reads_first { turn + 1 } else { turn }
    var arriving = List<Size>()
    for output in step.outputs {
      :reply(result) = output else continue
      (first, past) = message.request_under(offsets[result], message.reply[result].size)
      for field in first..past {
        if is_saved[field] or values[field].last_used < needed_from { continue }
        is_saved[field] = true
        arriving.push(field)
      }
    }

    // With the longest stay at the bottom, the free space tends to remain in one piece.
    arriving.sort_by(field => -values[field].last_used)
    for output in step.outputs {
      if output is :temp(_) { arriving.push(position(message, output)) }
    }

    for value in arriving {
      size = message.size_of(values[value].id)
      live += size
      freed_after[values[value].last_used] += size
    }

    arrivals.push(arriving)
    peak = max(peak, live)
    live -= freed_after[turn]
  }

  (arrivals, peak)
}

// A working value that this turn has yet to write only changes its place, with nothing to copy.
fn Value.put_in_scratch(edit self, offset: Size, turn: Int, edit actions: List<Action>) {
  if @written_at < turn {
    actions.push(:copy_to_scratch(@id, @current_place(), offset))
  }

  @place = in_scratch(offset)
}

fn Value.current_place(self) -> Place {
  @place else panic("a working value is given room before it's used")
}

// Returns its offset, if it leaves scratch when the turn ends.
fn Value.freed_offset(self, turn: Int) -> Size? {
  place = @current_place()
  if @last_used == turn and place.area is :scratch { place.offset } else { none }
}

fn clear_gaps(message: Message, offsets: [Size]) -> List<Action> {
  var actions = List<Action>(), end: Size = 0
  for field in List.filled_by(offsets.size, index => index).sorted_by(index => offsets[index]) {
    if offsets[field] > end { actions.push(:zero(in_buffer(end), offsets[field] - end)) }
    end = offsets[field] + message.reply[field].size
  }

  actions
}
