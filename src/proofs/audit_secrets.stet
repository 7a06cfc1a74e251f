// The terms and lemmas for the proof of `check_wipes`.
part of audit

// Each byte of a request field that's in scratch is inside one of the field's copies.
spec fn lists_copies(message: Message, done: [Action], copies: [List<Size>]) -> Bool {
  copies.size == message.request.size and every index, field in message.request {
    every address: Int {
      if rules.is_part_of(rules.origin(message, done, :scratch, address), field) {
        any offset in copies[index] { offset <= address < offset + field.size }
      }
    }
  }
}

spec fn are_gone(message: Message, done: [Action], due: [List<Size>]) -> Bool {
  every secrets in due {
    every secret in secrets {
      secret < message.request.size and rules.is_gone(message, done, message.request[secret])
    }
  }
}

// Nothing is ever copied into the buffer.
proof fn request_stays_put(message: Message, done: [Action], address: Int) {
  claim if rules.origin(message, done, :buffer, address) is :request(first) { first == address }

  if done.size > 0 { request_stays_put(message, done[..done.size - 1], address) }
}

proof fn all_stay_gone(message: Message, done: [Action], due: [List<Size>]) {
  require done.size > 0, are_gone(message, done[..done.size - 1], due)
  claim are_gone(message, done, due)

  prove every field in message.request {
    every address: Int {
      if rules.is_gone(message, done[..done.size - 1], field) {
        not rules.is_part_of(rules.origin(message, done, :buffer, address), field)
          and not rules.is_part_of(rules.origin(message, done, :scratch, address), field)
      }
    }
  } by {
    stays_gone(message, done, field, address)
  }
}

// No action brings back a field that's gone, since a save or a move only copies what's there.
proof fn stays_gone(message: Message, done: [Action], field: RequestField, address: Int) {
  require done.size > 0
  decreases max(address, 0)
  claim if rules.is_gone(message, done[..done.size - 1], field) {
    not rules.is_part_of(rules.origin(message, done, :buffer, address), field)
      and not rules.is_part_of(rules.origin(message, done, :scratch, address), field)
  }

  if done.last() is some(:copy_to_scratch(_, from, to)) and from.offset < to <= address {
    stays_gone(message, done, field, from.offset + address - to)
  }
}
