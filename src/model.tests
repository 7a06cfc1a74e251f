// A slow planner that tries everything. It's written from the rules, and shares no code with the
// real one.
import ./message { Message }

// Returns the most bytes that have to be in scratch at once.
fn scratch_for(message: Message, offsets: [Int], order: [Int]) -> Int {
  var peak = 0
  for turn in 0..order.size {
    var bytes = 0
    for index, field in message.request {
      is_read_from = order[turn..].any(step => message.steps[step].inputs.has(:request(index)))
      is_read_later = order[turn + 1..].any(step => message.steps[step].inputs.has(:request(index)))
      was_hit = order[..turn].any(step => hits(message, offsets, step, index))
      is_hit = hits(message, offsets, order[turn], index)
      is_needed = if message.steps[order[turn]].reads_first { is_read_later } else { is_read_from }
      if (was_hit and is_read_from) or (is_hit and is_needed) { bytes += field.size }
    }

    peak = max(peak, bytes)
  }

  peak
}

fn hits(message: Message, offsets: [Int], step: Int, index: Int) -> Bool {
  field = message.request[index]
  message.steps[step].outputs.any(output => {
    overlap(offsets[output], message.reply[output].size, field.offset, field.size)
  })
}

fn overlap(a: Int, a_size: Int, b: Int, b_size: Int) -> Bool { a < b + b_size and b < a + a_size }

fn all_orders(message: Message) -> List<List<Int>> {
  var orders: List<List<Int>> = [[]]
  for _ in message.steps {
    var longer = List<List<Int>>()
    for order in orders {
      for index, step in message.steps {
        is_ready = step.inputs.all(input => match input {
          :request(_) => true
          :reply(field) => order.any(earlier => message.steps[earlier].outputs.has(field))
        })

        if is_ready and not order.has(index) { longer.push(order + [index]) }
      }
    }

    orders = longer
  }

  orders
}

pub fn least_scratch(message: Message, offsets: [Int]) -> Int {
  all_orders(message).map(order => scratch_for(message, offsets, order)).min()
    else panic("the listed order is one")
}

fn all_layouts(message: Message) -> List<List<Int>> {
  var layouts: List<List<Int>> = [[]]
  for index, field in message.reply {
    var longer = List<List<Int>>()
    for layout in layouts {
      for offset in 0..message.max_reply {
        if offset + field.size > message.max_reply { continue }
        if field.pin is some(pin) and pin != offset { continue }
        is_clear = List.filled_by(index, other => other).all(other => {
          not overlap(offset, field.size, layout[other], message.reply[other].size)
        })

        if is_clear { longer.push(layout + [offset]) }
      }
    }

    layouts = longer
  }

  layouts
}

// Returns the least scratch and the shortest reply that goes with it, or none if nothing fits.
pub fn best_sizes(message: Message) -> (Int, Int)? {
  all_layouts(message)
    .map(layout => {
      var end = 0
      for index, field in message.reply { end = max(end, layout[index] + field.size) }
      (least_scratch(message, layout), end)
    })
    .min()
}
