// Follows a plan once more, to see that each secret is gone as soon as it's been used. Searching
// all of memory for each would take too long, so it looks everywhere that the secret has been.
part of audit

fn check_wipes(message: Message, plan: Plan) {
  proved require rules.fits_reply(message, plan)
  claim if succeeds { rules.wipes_secrets(message, plan) }

  due = wipe.secrets_due(message, plan.actions)
  var memory = Memory.holding_request(message, plan), checked: Size = 0
  var copies = List.filled(message.request.size, List<Size>())
  for at, action in plan.actions {
    if action is not :zero(_, _) {
      memory.check_gone(message, copies, due[checked..=at])
      checked = at + 1
    }

    memory.perform(message, plan, at)
    if action is :save(:request(field), _, to) { copies[field].push(to) }
  }

  memory.check_gone(message, copies, due[checked..])
}

// `copies` has every offset that each request field has had in scratch.
fn Memory.check_gone(self, message: Message, copies: [List<Size>], due: [List<Size>]) {
  for secrets in due {
    for secret in secrets {
      field = message.request[secret]
      check_wiped(message, @buffer, field.offset, field)
      for offset in copies[secret] { check_wiped(message, @scratch, offset, field) }
    }
  }
}

fn check_wiped(message: Message, cells: [Content], offset: Size, secret: RequestField) {
  for address in offset..offset + secret.size {
    if may_be_part_of(message, cells[address], secret) { fail Flaw.secret_left }
  }
}

fn may_be_part_of(message: Message, content: Content, secret: RequestField) -> Bool {
  match content {
    :junk => true
    :byte_of(:request(field), index) =>
      secret.offset <= message.request[field].offset + index < secret.end()
    else => false
  }
}
