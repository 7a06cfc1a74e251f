// Follows a plan once more, to see that no working value is put over a secret, and that each secret
// is gone as soon as it's been used. Searching all of memory for each secret would take too long,
// so it looks everywhere that the secret has been.
part of audit

fn check_wipes(message: Message, plan: Plan) {
  proved require rules.fits_reply(message, plan)
  claim if succeeds { rules.wipes_secrets(message, plan) }
  claim if succeeds { rules.keeps_results_off_secrets(message, plan.actions) }

  due = wipe.secrets_due(message, plan.actions)
  var memory = Memory.holding_request(message, plan), checked: Size = 0
  var copies = List.filled(message.request.size, List<Size>())
  for at, action in plan.actions {
    invariant memory.follows(message, plan, plan.actions[..at])
    invariant lists_copies(message, plan.actions[..at], copies)
    invariant rules.keeps_results_off_secrets(message, plan.actions[..at])

    // A secret that's been found gone stays gone, so each one is only looked for once.
    invariant checked <= at and are_gone(message, plan.actions[..at], due[..checked])
    invariant every count in 0..at {
      plan.actions[count] is :zero(_, _) or rules.has_no_spent_secret(message, plan, count)
    }

    if action is not :zero(_, _) {
      memory.check_gone(message, plan, at, copies, due[checked..=at])
      checked = at + 1
    }

    memory.check_room(message, plan, at)
    memory.perform(message, plan, at)
    if action is :copy_to_scratch(:request(field), _, to) { copies[field].push(to) }
    proof all_stay_gone(message, plan.actions[..at + 1], due[..checked])
  }

  memory.check_gone(message, plan, plan.actions.size, copies, due[checked..])
}

// A step needn't fill its working values, so they can't be relied on to replace a secret.
fn Memory.check_room(self, message: Message, plan: Plan, at: Size) {
  proved require at < plan.actions.size and @follows(message, plan, plan.actions[..at])
  claim if succeeds {
    rules.covers_no_secret(message, plan.actions[..at], plan.actions[at])
  }

  :run(index, _, targets) = plan.actions[at] else return
  step = message.steps[index]
  for position, target in targets {
    if target.area is :buffer { continue }
    for address in target.offset..target.offset + message.size_of(step.outputs[position]) {
      if may_be_secret(message, @scratch[address]) { fail Flaw.secret_left }
    }
  }
}

fn may_be_secret(message: Message, content: Content) -> Bool {
  claim if not result { not rules.is_secret(message, meaning(message, content)) }

  :byte_of(:request(field), index) = content else return false

  // An index outside this field would name a byte of another, which might be a secret. No label has
  // such an index, but `Memory.follows` doesn't say so, and the proof needs this test in its place.
  message.request[field].is_secret or not (0 <= index < message.request[field].size)
}

// `copies` has every offset that each request field has had in scratch.
fn Memory.check_gone(
  self,
  message: Message,
  plan: Plan,
  count: Size,
  copies: [List<Size>],
  due: [List<Size>],
) {
  proved require count <= plan.actions.size and @follows(message, plan, plan.actions[..count])
  proved require lists_copies(message, plan.actions[..count], copies)
  claim if succeeds { are_gone(message, plan.actions[..count], due) }

  spec done = plan.actions[..count]
  for secrets in due {
    for position, secret in secrets {
      invariant every each in secrets[..position] {
        each < message.request.size and rules.is_gone(message, done, message.request[each])
      }

      field = message.request[secret]
      check_wiped(message, @buffer, [field.offset], field)
      check_wiped(message, @scratch, copies[secret], field)
      prove every address: Int {
        not rules.is_part_of(rules.origin(message, done, :buffer, address), field)
      } by {
        request_stays_put(message, done, address)
      }
    }
  }
}

fn check_wiped(message: Message, cells: [Content], offsets: [Size], secret: RequestField) {
  claim if succeeds {
    every offset in offsets {
      every address in offset..offset + secret.size {
        address < cells.size
          and cells[address] is not :junk
          and not rules.is_part_of(meaning(message, cells[address]), secret)
      }
    }
  }

  for offset in offsets {
    for address in offset..offset + secret.size {
      if may_be_part_of(message, cells[address], secret) { fail Flaw.secret_left }
    }
  }
}

fn may_be_part_of(message: Message, content: Content, secret: RequestField) -> Bool {
  match content {
    :junk => true
    :byte_of(:request(field), index) =>
      secret.offset <= message.request[field].offset + index < secret.end()
    else => false
  }
}
