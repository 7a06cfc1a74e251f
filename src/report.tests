// Follows the printed plan as an engineer would, and knows nothing about it but its text.
import ./drawn { random_message, working_message }
import ./hidden_plans { Shape, planted_message }
import ./planner
import ./samples { message_from, with_secrets }

// Each byte holds a label, such as "amount 2".
type Chip { areas: Map<Text, List<Text>>, steps_run: Set<Text> = Set() }

data Span { area: Text, start: Int, end: Int }

fn read_span(word: Str) -> Span {
  (area, some(range)) = word.trim_suffix("]").cut('[') else panic("no [ in {word}")
  (start, some(end)) = range.cut_text("..") else panic("no .. in {word}")
  Span { area, start: start.to_int() else panic("{word}"), end: end.to_int() else panic("{word}") }
}

// Reads words such as `amount buffer[2..8] nonce scratch[0..4]`.
fn read_fields(text: Str) -> List<(Text, Span)> {
  words = text.words().list()
  List.filled_by(words.size / 2, at => ("{words[2 * at]}", read_span(words[2 * at + 1])))
}

fn labels(name: Str, size: Int) -> List<Text> { List.filled_by(size, at => "{name} {at}") }

fn Chip.read(self, span: Span) -> List<Text> { copy @areas[span.area][span.start..span.end] }

fn Chip.write(edit self, span: Span, bytes: [Text]) {
  expect bytes.size == span.end - span.start
  for at, byte in bytes { @areas[span.area][span.start + at] = byte }
}

// Copies from the lowest byte up, as README.md says to.
fn Chip.copy_bytes(edit self, from: Span, to: Span) {
  expect from.end - from.start == to.end - to.start
  for at in 0..to.end - to.start {
    @areas[to.area][to.start + at] = copy @areas[from.area][from.start + at]
  }
}

fn Chip.run_step(edit self, message: Message, name: Str, operands: Str) {
  step = message.steps.first_where(each => each.name == name) else panic("no step {name}")
  (reads, some(writes)) = operands.cut_text("->") else panic("no -> in {operands}")
  (inputs, outputs) = (read_fields(reads), read_fields(writes))
  expect inputs.size == step.inputs.size
  expect outputs.map(output => copy output.0) == step.outputs.map(id => "{message.name_of(id)}")
  expect step.after.all(awaited => @steps_run.has(message.steps[awaited].name))
  expect @steps_run.add(name)
  for at, (_, span) in outputs {
    is_temp = step.outputs[at] is :temp(_)
    expect span.area == if is_temp { "scratch" } else { "buffer" }
    expect span.end - span.start == message.size_of(step.outputs[at])
    if is_temp or not step.reads_first { @write(span, labels("partial", span.end - span.start)) }
  }

  for at, id in step.inputs {
    expect inputs[at].0 == message.name_of(id)
    expect @read(inputs[at].1) == labels(message.name_of(id), message.size_of(id))
  }

  for (field, span) in outputs { @write(span, labels(field, span.end - span.start)) }
  for (field, span) in outputs { expect @read(span) == labels(field, span.end - span.start) }
}

fn Chip.holding_request(message: Message) -> Chip {
  var chip = Chip { areas: Map() }
  chip.areas["buffer"] = labels("junk", message.buffer_size)
  for field in message.request {
    chip.write(
      Span { area: "buffer", start: field.offset, end: field.end() },
      labels(field.name, field.size),
    )
  }

  chip
}

// Returns a line for each stretch of memory that holds a secret which no step has yet to read.
fn Chip.wipes_due(self, message: Message) -> List<Text> {
  var lines = List<Text>()
  waiting = message.steps.filter(step => not @steps_run.has(step.name))
  for index, field in message.request {
    if not field.is_secret or waiting.any(step => step.inputs.has(:request(index))) { continue }
    for area in ["buffer", "scratch"] {
      var start = 0
      for stretch in @areas[area].chunks_by(byte => byte.starts_with("{field.name} ")) {
        end = start + stretch.size
        if stretch[0].starts_with("{field.name} ") { lines.push("    zero {area}[{start}..{end}]") }
        start = end
      }
    }
  }

  lines
}

// Returns the line for the bytes of the old place that the new one doesn't cover.
fn wipe_of_move(from: Span, to: Span) -> Text {
  left = List
    .filled_by(from.end - from.start, at => from.start + at)
    .filter(address => not (to.start <= address < to.end))
  "    zero scratch[{left[0]}..{left[0] + left.size}]"
}

// Returns the text without the lines that wipe secrets.
fn follow(message: Message, text: Str) -> Text {
  var chip = Chip.holding_request(message), rest = "", wipes = List<Text>()
  var expected = List<Text>(), placed = 0, just_saved = List<Span>()
  for line in text.lines() {
    if wipes.is_empty() { rest.add("{line}\n") } else { expect line == wipes.remove(0) }
    match line.words().list() {
      ["reply:", size, _] => expected = List.filled(size.to_int() else panic("{line}"), "0")
      ["scratch:", size, ..] =>
        chip.areas["scratch"] = labels("junk", size.to_int() else panic("{line}"))
      ["work:"] => wipes = chip.wipes_due(message)
      [verb, name, from, "->", to] if verb is "save" | "move" => {
        chip.copy_bytes(read_span(from), read_span(to))
        copied = chip.read(read_span(to))
        expect copied == labels(name.trim_suffix(":"), copied.size)
        if from.starts_with("buffer") { just_saved.push(read_span(from)) }
        is_secret = message.request.any(field => field.is_secret and "{field.name}:" == name)
        if verb == "move" and is_secret { wipes = [wipe_of_move(read_span(from), read_span(to))] }
      }
      ["run", name, ..] => {
        // A field is saved only if the very next step overwrites it.
        before = just_saved.map(span => chip.read(span))
        chip.run_step(message, name.trim_suffix(":"), line.cut(':').1 else panic("{line}"))
        for at, span in just_saved { expect chip.read(span) != before[at] }
        just_saved.clear()
        wipes = chip.wipes_due(message)
      }
      ["zero", word] => {
        span = read_span(word)
        chip.write(span, List.filled(span.end - span.start, "0"))
      }
      [name, word, ..] if word.starts_with("buffer") => {
        field = message.reply.first_where(each => each.name == name) else panic("no field {name}")
        start = read_span(word).start
        if field.pin is some(pin) { expect start == pin }
        for at, label in labels(name, field.size) {
          expect replace(edit expected[start + at], label) == "0"
        }

        placed += 1
      }
      else => {}
    }
  }

  expect placed == message.reply.size and expected.size <= message.max_reply
  expect chip.areas["buffer"][..expected.size] == expected
  expect expected.last() != "0"
  expect text.lines().count(line => line.starts_with("    run ")) == message.steps.size
  wipe = "\n    zero scratch[0..{chip.areas["scratch"].size}]\n  checked: "
  expect rest.count("zero scratch") == Int(message.temps.size > 0)
  expect rest.contains(wipe) == (message.temps.size > 0)
  expect chip.wipes_due(message).is_empty()
  expect_saves_are_used(message, text)
  rest
}

// A field is saved just once, and only if it's read after it would have been overwritten.
fn expect_saves_are_used(message: Message, text: Str) {
  var saved = Set<Text>(), overwritten = Set<Text>(), needed = Set<Text>()
  for line in text.lines() {
    match line.words().list() {
      ["save", name, ..] => { expect saved.add(name.trim_suffix(":")) }
      ["run", name, ..] => {
        step = message.steps.first_where(each => "{each.name}:" == name) else panic("{line}")
        if not step.reads_first { overwritten.add_all(saved) }
        for input in step.inputs {
          if overwritten.has(message.name_of(input)) { needed.add(message.name_of(input)) }
        }

        overwritten.add_all(saved)
      }
      else => {}
    }
  }

  expect needed == saved
}

fn printed_plan(message: Message) -> Text { plans([planner.plan_message(message, 1)]) }

// Plans the message, follows what's printed, and returns that text.
fn plan_and_follow(message: Message) -> ignorable Text {
  text = printed_plan(message)
  _ = follow(message, text)
  text
}

test "the printed plan builds the reply within the printed sizes" (seed: u64) {
  plan_and_follow(random_message(seed, 8, 6)) catch Problem(_) { return }
}

test "a printed plan that moves a field within scratch builds the reply" {
  message = message_from(8, """
    request a 2; request b 2; request c 3
    reply x 2 at 0; reply y 2 at 2; reply z 3 at 4; reply w 1 at 7
    step s: -> x; step t: b x -> y; step u: a y -> w; step v: b c w -> z
    """)
  expect plan_and_follow(message).contains("move b: scratch[2..4] -> scratch[0..2]")
}

test "a printed plan whose move overlaps itself builds the reply" {
  message = message_from(8, """
    request a 1; request b 3; request c 2
    reply x 1 at 0; reply y 3 at 1; reply z 2 at 4; reply w 1 at 7
    step s: -> x; step t: b x -> y; step u: a y -> w; step v: b c w -> z
    """)
  expect plan_and_follow(message).contains("move b: scratch[1..4] -> scratch[0..3]")
}

test "large printed plans build their replies, with many fields moved" {
  var moves = 0
  for seed in 0..20 {
    message = planted_message(u64(seed), Shape { fields: 40, free: 2, lanes: 2, saved: 40 }).message
    moves += plan_and_follow(message).count("    move ")
  }

  expect moves >= 20
}

test "printed plans with working values, checks and waits build their replies" (seed: u64) {
  plan_and_follow(working_message(seed, 8, each(3, 12)))
}

test "large printed plans build their replies, with many working values moved" {
  var moves = 0
  for seed in 0..20 {
    message = working_message(u64(seed), 20, 80)
    moves += plan_and_follow(message).count("    move key")
  }

  expect moves >= 20
}

// Marks some of the message's fields, and returns the plan that it then gets.
fn follow_with_secrets(seed: u64, plain: Message) -> Text {
  marked = with_secrets(seed, plain)
  text = printed_plan(marked)
  expect follow(marked, text) == printed_plan(plain)
  text
}

test "secrets are wiped when they're due, and nothing else in the plan changes" (seed: u64) {
  _ = follow_with_secrets(seed, working_message(seed, 8, each(3, 12)))
  _ = follow_with_secrets(seed, random_message(seed, 8, 6)) catch Problem(_) { return }
}

test "secrets are wiped when they're due in large plans, in which many are moved" {
  var moves = 0
  for seed in u64(0)..20 {
    crowded = planted_message(seed, Shape { fields: 40, free: 2, lanes: 2, saved: 40 }).message
    for plain in [crowded, working_message(seed, 20, 80)] {
      text = follow_with_secrets(seed, plain)
      secrets = with_secrets(seed, plain).request.filter(field => field.is_secret)
      moves += secrets.sum(field => text.count("    move {field.name}:"))
    }
  }

  expect moves >= 20
}
