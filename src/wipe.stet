// Adds the wipes of a message's secrets to a plan. The plan is finished first, so that marking a
// field can't change anything else in it.
import ./message { Message }
import ./plan { Action, Plan, in_buffer, in_scratch }
import ./rules

// Where the request's bytes are, as the plan goes on.
type Traces {
  is_overwritten: List<Bool>,  // for each byte of the buffer
  copies: List<Size?>,         // each request field's offset in scratch, once it's saved
}

pub fn with_wipes(message: Message, take plan: Plan) -> Plan {
  claim result == Plan { ..old plan, actions: result.actions }
  claim result.actions.filter(action => action is not :zero(_, _))
    == (old plan).actions.filter(action => action is not :zero(_, _))
  claim if not message.has_secrets() { result == old plan }

  if not message.has_secrets() { return plan }

  due = secrets_due(message, plan.actions)
  var traces = Traces.new(message, plan), actions = List<Action>()
  for secret in due[0] { actions.append(traces.wipe(message, secret)) }
  for at, action in plan.actions {
    actions.push(action)
    if wipe_of_move(message, action) is some(zero) { actions.push(zero) }
    traces.follow(message, action)
    for secret in due[at + 1] { actions.append(traces.wipe(message, secret)) }
  }

  Plan { ..plan, actions }
}

// Item n lists the secrets that are finished once n actions are done, in the request's order.
pub fn secrets_due(message: Message, actions: [Action]) -> List<List<Size>> {
  claim result.size == actions.size + 1
  claim every index, field in message.request {
    every count in 0..=actions.size {
      if field.is_secret and rules.is_spent(message, actions, count, index) {
        any done in 0..=count { result[done].has(index) }
      }
    }
  }

  var needed_until = List<Size>.filled(message.request.size, 0)
  for at, action in actions {
    invariant end_with_reads(message, actions, needed_until)

    :run(step, _, _) = action else continue
    for input in message.steps[step].inputs {
      if input is :request(field) { needed_until[field] = at + 1 }
    }
  }

  var due = List.filled(actions.size + 1, List<Size>())
  for index, field in message.request {
    invariant due.size == actions.size + 1 and every earlier in 0..index {
      if message.request[earlier].is_secret { due[needed_until[earlier]].has(earlier) }
    }

    if field.is_secret { due[needed_until[index]].push(index) }
  }

  due
}

// Each request field's count of actions is 0, or ends with one that reads it.
spec fn end_with_reads(message: Message, actions: [Action], counts: [Size]) -> Bool {
  counts.size == message.request.size and every field, count in counts {
    count == 0 or (count <= actions.size and rules.reads(message, actions[count - 1], field))
  }
}

// If the action moves a secret, this clears the part of its old place that the new one doesn't
// cover. What it makes room for may be a working value that no step fills.
fn wipe_of_move(message: Message, action: Action) -> Action? {
  claim if result is some(zero) { zero is :zero(_, _) }

  :copy_to_scratch(:request(index), from, to) = action else return none
  field = message.request[index]
  if not field.is_secret or from.area is :buffer { return none }

  // A move always goes down.
  left = min(from.offset - to, field.size)
  :zero(in_scratch(from.offset + field.size - left), left)
}

fn Traces.new(message: Message, plan: Plan) -> Traces {
  Traces {
    is_overwritten: List.filled(max(message.request_size(), plan.reply_size), false),
    copies: List.filled(message.request.size, none),
  }
}

fn Traces.follow(edit self, message: Message, action: Action) {
  match action {
    // Only the latest copy counts, since each move wipes the one before.
    :copy_to_scratch(id, _, to) => if id is :request(field) { @copies[field] = to }
    :run(step, _, targets) => for at, target in targets {
      size = message.size_of(message.steps[step].outputs[at])
      if target.area is :buffer { @is_overwritten[target.offset..][..size].fill(true) }
    }
    :zero(_, _) => {}
  }
}

// This leaves out the bytes that a reply field has gone over, since zeroing those would spoil it.
fn Traces.wipe(self, message: Message, secret: Size) -> List<Action> {
  claim every action in result { action is :zero(_, _) }

  field = message.request[secret]
  var actions = List<Action>(), start: Size = field.offset
  for end in field.offset..=field.end() {
    if end < field.end() and not @is_overwritten[end] { continue }
    if start < end { actions.push(:zero(in_buffer(start), end - start)) }
    start = end + 1
  }

  if @copies[secret] is some(offset) { actions.push(:zero(in_scratch(offset), field.size)) }
  actions
}
