// A slow planner that tries everything. It's written from the rules, and shares no code with the
// real one.
import ./drawn { random_message, working_message }
import ./message { Message }

// Returns the most bytes that have to be in scratch at once.
pub fn scratch_for(message: Message, offsets: [Int], order: [Int]) -> Int {
  var peak = 0
  for turn in 0..order.size {
    var bytes = temp_bytes_during(message, order[..turn], order[turn])
    for index, field in message.request {
      is_read_from = order[turn..].any(step => message.steps[step].inputs.has(:request(index)))
      is_read_later = order[turn + 1..].any(step => message.steps[step].inputs.has(:request(index)))
      was_hit = order[..turn].any(step => hits(message, offsets, step, index))
      is_hit = hits(message, offsets, order[turn], index)
      is_needed = if message.steps[order[turn]].reads_first { is_read_later } else { is_read_from }
      if (was_hit and is_read_from) or (is_hit and is_needed) { bytes += field.size }
    }

    peak = max(peak, bytes)
  }

  peak
}

// A working value lives from the start of the step that writes it to the end of the last that reads
// it, or just for that step if none does.
fn temp_bytes_during(message: Message, done: [Int], step: Int) -> Int {
  var bytes = 0
  for index, temp in message.temps {
    was_written = done.any(earlier => message.steps[earlier].outputs.has(:temp(index)))
    reads_left = message.steps.count(each => each.inputs.has(:temp(index)))
      - done.count(earlier => message.steps[earlier].inputs.has(:temp(index)))
    if message.steps[step].outputs.has(:temp(index)) or (was_written and reads_left > 0) {
      bytes += temp.size
    }
  }

  bytes
}

fn hits(message: Message, offsets: [Int], step: Int, index: Int) -> Bool {
  field = message.request[index]
  message.steps[step].outputs.any(output => {
    output is :reply(result)
      and overlap(offsets[result], message.reply[result].size, field.offset, field.size)
  })
}

fn overlap(a: Int, a_size: Int, b: Int, b_size: Int) -> Bool { a < b + b_size and b < a + a_size }

fn all_orders(message: Message) -> List<List<Int>> {
  var orders: List<List<Int>> = [[]]
  for _ in message.steps {
    var longer = List<List<Int>>()
    for order in orders {
      for index, step in message.steps {
        has_waited = step.after.all(awaited => order.has(awaited))
        is_ready = has_waited and step.inputs.all(input => match input {
          :request(_) => true
          else => order.any(earlier => message.steps[earlier].outputs.has(input))
        })

        if is_ready and not order.has(index) { longer.push(order + [index]) }
      }
    }

    orders = longer
  }

  orders
}

pub fn least_scratch(message: Message, offsets: [Int]) -> Int {
  all_orders(message).map(order => scratch_for(message, offsets, order)).min()
    else panic("the listed order is one")
}

// Returns whether the next field can go at the offset, clear of the layout and of later pins.
fn is_clear(message: Message, layout: [Int], offset: Int) -> Bool {
  size = message.reply[layout.size].size
  for index, other in message.reply {
    if index < layout.size and overlap(offset, size, layout[index], other.size) { return false }
    if index > layout.size and other.pin is some(pin) and overlap(offset, size, pin, other.size) {
      return false
    }
  }

  true
}

fn all_layouts(message: Message) -> List<List<Int>> {
  var layouts: List<List<Int>> = [[]]
  for index, field in message.reply {
    var longer = List<List<Int>>()
    for layout in layouts {
      for offset in 0..message.max_reply {
        if offset + field.size > message.max_reply { continue }
        if field.pin is some(pin) and pin != offset { continue }
        if is_clear(message, layout, offset) { longer.push(layout + [offset]) }
      }
    }

    layouts = longer
  }

  layouts
}

fn reply_end(message: Message, layout: [Int]) -> Int {
  var end = 0
  for index, field in message.reply { end = max(end, layout[index] + field.size) }
  end
}

// Returns the least scratch and the shortest reply that goes with it, or none if nothing fits.
pub fn best_sizes(message: Message) -> (Int, Int)? {
  all_layouts(message)
    .map(layout => (least_scratch(message, layout), reply_end(message, layout)))
    .min()
}

// The same, for a large message whose steps mostly wait for each other, and that has few layouts.
pub fn best_sizes_of_large(message: Message) -> (Int, Int)? {
  turns = all_turns(message)
  all_layouts(message)
    .map(layout => (cheapest_path(message, layout, turns), reply_end(message, layout)))
    .min()
}

// Every order of the steps is a path through the sets of steps that have run. A turn leads from one
// set to another, and has the request fields that are read in it or later, and just later.
data Turn { from: Int, to: Int, step: Int, read_from: u64, read_later: u64, temp_bytes: Int }

// The turns into a set come before the turns out of it. The first set is empty, and the last full.
fn all_turns(message: Message) -> List<Turn> {
  var sets: List<List<Bool>> = [List.filled(message.steps.size, false)], turns = List<Turn>()
  var numbers = Map<List<Bool>, Int>(), from = 0
  while from < sets.size {
    has_run = copy sets[from]
    for index in 0..message.steps.size {
      if has_run[index] or not is_ready(message, has_run, index) { continue }
      var after = copy has_run
      after[index] = true
      to = copy numbers.get_or_insert(after, sets.size)
      (read_from, read_later) = (still_read(message, has_run), still_read(message, after))
      done = List.filled_by(has_run.size, step => step).filter(step => has_run[step])
      temp_bytes = temp_bytes_during(message, done, index)
      turns.push(Turn { from, to, step: index, read_from, read_later, temp_bytes })
      if to == sets.size { sets.push(after) }
    }

    from += 1
  }

  turns
}

fn is_ready(message: Message, has_run: [Bool], step: Int) -> Bool {
  if message.steps[step].after.any(awaited => not has_run[awaited]) { return false }
  message.steps[step].inputs.all(input => match input {
    :request(_) => true
    else => {
      has_run[message.steps.find_where(each => each.outputs.has(input)) else panic("no writer")]
    }
  })
}

fn still_read(message: Message, has_run: [Bool]) -> u64 {
  var fields: u64 = 0
  for index, step in message.steps {
    for input in step.inputs {
      if not has_run[index] and input is :request(field) { fields |= u64(1) << field }
    }
  }

  fields
}

// Returns the least scratch of any order, by finding the least that reaches each set of steps.
fn cheapest_path(message: Message, offsets: [Int], turns: [Turn]) -> Int {
  hit_by = List.filled_by(message.steps.size, step => {
    var fields: u64 = 0
    for index in 0..message.request.size {
      if hits(message, offsets, step, index) { fields |= u64(1) << index }
    }

    fields
  })

  set_count = (turns.last()?.to else 0) + 1
  var least = List.filled(set_count, Int.max_value()), was_hit = List.filled(set_count, u64(0))
  least[0] = 0
  for turn in turns {
    needed = if message.steps[turn.step].reads_first { turn.read_later } else { turn.read_from }
    saved = (was_hit[turn.from] & turn.read_from) | (hit_by[turn.step] & needed)
    var bytes = turn.temp_bytes
    for index, field in message.request {
      if (saved >> index) & 1 == 1 { bytes += field.size }
    }

    least[turn.to] = min(least[turn.to], max(least[turn.from], bytes))
    was_hit[turn.to] = was_hit[turn.from] | hit_by[turn.step]
  }

  least[set_count - 1]
}

test "the two models agree on small messages" (seed: u64) {
  message = random_message(seed, 4, 4)
  expect best_sizes_of_large(message) == best_sizes(message)
}

test "the two models agree on messages with working values, checks and waits" (seed: u64) {
  message = working_message(seed, 3, 5)
  expect best_sizes_of_large(message) == best_sizes(message)
}
