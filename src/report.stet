// Words the plans, and the reasons why there isn't one.
import ./message { FieldId, Message }
import ./packing { Problem }
import ./plan { Action, Place, Plan, in_buffer, in_scratch }
import ./planner { CheckedPlan }

pub fn plans(all: [CheckedPlan]) -> Text {
  var out = "", scratch_size = 0
  for checked in all {
    add_plan(edit out, checked)
    scratch_size = max(scratch_size, checked.plan.scratch_size)
  }

  out.add("scratch to reserve: {bytes(scratch_size)}\n")
  out
}

fn add_plan(edit out: Text, checked: CheckedPlan) {
  message = checked.message
  plan = checked.plan
  verdict = if checked.is_least_scratch { "the least possible" } else { "the least found" }
  out.add("message {message.name}\n")
  out.add("  reply: {bytes(plan.reply_size)}\n")
  add_layout(edit out, message, plan)
  out.add("  scratch: {bytes(plan.scratch_size)}, {verdict}\n")
  out.add("  work:\n")
  for action in plan.actions { out.add("    {action_text(message, action)}\n") }
  out.add("  checked: no input is lost, and the reply matches a run with two buffers\n\n")
}

fn add_layout(edit out: Text, message: Message, plan: Plan) {
  fields = List.filled_by(plan.offsets.size, index => index)
  for index in fields.sorted_by(each => plan.offsets[each]) {
    field = message.reply[index]
    out.add("    {field.name} {span(in_buffer(plan.offsets[index]), field.size)}")
    out.add(if field.pin is none { "\n" } else { " pinned\n" })
  }
}

fn action_text(message: Message, action: Action) -> Text {
  match action {
    :copy_to_scratch(id, from, to) => {
      size = message.size_of(id)
      verb = if from.area is :buffer { "save" } else { "move" }
      "{verb} {message.name_of(id)}: {span(from, size)} -> {span(in_scratch(to), size)}"
    }
    :run(index, sources, targets) => {
      step = message.steps[index]
      inputs = operands(message, step.inputs, sources)
      "run  {step.name}:{inputs} ->{operands(message, step.outputs, targets)}"
    }
    :zero(place, size) => "zero {span(place, size)}"
  }
}

fn operands(message: Message, ids: [FieldId], places: [Place]) -> Text {
  var text = ""
  for at, id in ids {
    text.add(" {message.name_of(id)} {span(places[at], message.size_of(id))}")
  }

  text
}

pub fn problem_text(message: Message, problem: Problem) -> Text {
  room = "the {bytes(message.max_reply)} that the reply may take"
  match problem {
    :pin_outside(field) => "`{message.reply[field].name}` is pinned past {room}"
    :pins_overlap(first, second) => {
      "`{message.reply[first].name}` and `{message.reply[second].name}` are pinned over each other"
    }
    :too_large(total) => "its fields add up to {bytes(total)}, which is more than {room}"
    :no_arrangement => "its free fields can't be fitted around the pinned ones in {room}"
    :gave_up => "gave up fitting its free fields around the pinned ones; try a higher --effort"
  }
}

fn span(place: Place, size: Size) -> Text {
  "{place.area.name}[{place.offset}..{place.offset + size}]"
}

fn bytes(count: Int) -> Text {
  if count == 1 { "1 byte" } else { "{count} bytes" }
}
