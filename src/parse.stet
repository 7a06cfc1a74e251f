// Reads a description of a chip's messages. README.md gives the format.
import ./message {
  FieldId, Length, Message, Offset, ReplyField, RequestField, Step, Temp, max_buffer,
  max_temp_bytes,
}

pub data BadLine { line: Int, reason: Text }

// What's wrong with the line that's being read.
data Mistake { reason: Text }

// A message whose lines are still being read.
type Draft {
  name: Text,
  line: Int,
  buffer_size: Length,
  max_reply: Length? = none,
  request: List<RequestField> = [],
  reply: List<ReplyField> = [],
  temps: List<Temp> = [],
  temp_bytes: Int = 0,
  steps: List<Step> = [],
  fields: Map<Text, FieldId> = Map(),
  step_indexes: Map<Text, Size> = Map(),
  written: Set<FieldId> = Set(),
}
  claim if @max_reply is some(size) { size <= @buffer_size }
  claim message.is_laid_out(@request, @buffer_size)
  claim message.can_run_as_listed(@steps, message.counts(@request, @reply, @temps))
  claim @temp_bytes == @temps.sum(temp => temp.size) and @temp_bytes <= max_temp_bytes
  claim every id: FieldId { @written.has(id) == message.has_writer(@steps, id) }
  claim every _, index in @step_indexes { index < @steps.size }
  claim every _, id in @fields {
    match id {
      :request(field) => field < @request.size
      :reply(field) => field < @reply.size
      :temp(temp) => temp < @temps.size
    }
  }

type Parser {
  buffer_size: Length? = none,
  drafts: List<Draft> = [],
  message_names: Set<Text> = Set(),
}

pub fn messages(source: [u8]) -> List<Message> {
  var parser = Parser {}, line = 0
  for bytes in (source.strip_prefix("\u{feff}") else source).split('\n') {
    line += 1
    (code, _) = bytes.cut('#')
    text = code.utf8() else fail BadLine { line, reason: "the line isn't UTF-8" }
    parser.read_line(text, line) catch mistake { fail BadLine { line, reason: mistake.reason } }
  }

  if parser.drafts.is_empty() { fail BadLine { line, reason: "expected a message" } }
  parser.drafts.map(draft => draft.finish())
}

fn Parser.read_line(edit self, text: Str, line: Int) {
  match text.words().list() {
    [] => {}
    ["buffer", size] => {
      if @buffer_size is not none { fail Mistake { reason: "the buffer's size is given twice" } }
      @buffer_size = length(size)
    }
    ["message", name] => @start_message(name, line)
    ["max_reply", size] => @current().limit_reply(length(size))
    ["request", name, size] => @current().add_request(name, length(size), none)
    ["request", name, size, "at", at] => @current().add_request(name, length(size), offset(at))
    ["request", name, size, "secret"] =>
      @current().add_request(name, length(size), none, is_secret: true)
    ["request", name, size, "at", at, "secret"] =>
      @current().add_request(name, length(size), offset(at), is_secret: true)
    ["reply", name, size] => @current().add_reply(name, length(size), none)
    ["reply", name, size, "at", at] => @current().add_reply(name, length(size), offset(at))
    ["temp", name, size] => @current().add_temp(name, length(size))
    ["step", ..] => @current().add_step(text)
    [keyword, ..] => fail expected_form(keyword)
  }
}

fn expected_form(keyword: Str) -> Mistake {
  form: Text = match keyword {
    "buffer" | "max_reply" => "`{keyword} SIZE`"
    "message" => "`message NAME`"
    "request" => "`request NAME SIZE [at OFFSET] [secret]`"
    "reply" => "`reply NAME SIZE [at OFFSET]`"
    "temp" => "`temp NAME SIZE`"
    "step" => "`step NAME [reads_first] [after STEP...]: INPUT... -> OUTPUT...`"
    else => "buffer, message, max_reply, request, reply, temp or step, but found `{keyword}`"
  }

  Mistake { reason: "expected {form}" }
}

fn Parser.start_message(edit self, name: Str, line: Int) {
  buffer_size = @buffer_size else fail Mistake { reason: "expected `buffer SIZE` first" }
  check_name(name, is_taken: @message_names.has(name))
  @message_names.add(name)
  @drafts.push(Draft { name, line, buffer_size })
}

fn Parser.current(edit self) -> edit Draft fails Mistake {
  if @drafts.is_empty() { fail Mistake { reason: "expected `message NAME` first" } }
  @drafts[@drafts.size - 1]
}

fn Draft.limit_reply(edit self, size: Length) {
  if @max_reply is not none { fail Mistake { reason: "max_reply is given twice" } }
  if size > @buffer_size {
    fail Mistake { reason: "max_reply is larger than the buffer" }
  }

  @max_reply = size
}

fn Draft.add_request(edit self, name: Str, size: Length, at: Offset?, is_secret: Bool = false) {
  check_name(name, is_taken: @fields.has(name))
  previous_end = if @request.last() is some(field) { field.end() } else { 0 }
  start = if at is some(given) { Int(given) } else { previous_end }
  if start < previous_end {
    fail Mistake { reason: "`{name}` starts before the end of the previous request field" }
  }

  if start + size > @buffer_size {
    fail Mistake { reason: "`{name}` goes past the end of the buffer" }
  }

  @fields[name] = :request(@request.size)
  @request.push(RequestField { name, size, offset: start, is_secret })
}

fn Draft.add_reply(edit self, name: Str, size: Length, pin: Offset?) {
  check_name(name, is_taken: @fields.has(name))
  @fields[name] = :reply(@reply.size)
  @reply.push(ReplyField { name, size, pin })
}

fn Draft.add_temp(edit self, name: Str, size: Length) {
  check_name(name, is_taken: @fields.has(name))
  if @temp_bytes + size > max_temp_bytes {
    fail Mistake { reason: "the working values add up to more than {max_temp_bytes} bytes" }
  }

  @fields[name] = :temp(@temps.size)
  @temps.push(Temp { name, size })
  @temp_bytes += size
}

fn Draft.add_step(edit self, text: Str) {
  (head, some(body)) = text.cut(':') else fail expected_form("step")
  (reads, some(writes)) = body.cut_text("->") else fail expected_form("step")
  words = head.words().list()
  [_, name, ..] = words else fail expected_form("step")
  reads_first = words.get(2) == "reads_first"
  check_name(name, is_taken: @step_indexes.has(name))
  after = @read_after(words[2 + Int(reads_first)..])
  inputs = @read_inputs(reads)
  outputs = @read_outputs(writes)
  @written.extend(outputs)
  @step_indexes[name] = @steps.size
  @steps.push(Step { name, inputs, outputs, reads_first, after })
}

// Reads `after STEP...`, or nothing.
fn Draft.read_after(self, words: [Str]) -> List<Size> {
  claim if succeeds {
    every step in result { step < @steps.size }
  }

  if words.is_empty() { return [] }
  ["after", _, ..] = words else fail expected_form("step")
  var steps = Set<Size>()
  for name in words[1..] {
    step = @step_indexes.get(name)
      else fail Mistake { reason: "no step named `{name}` is listed above" }
    if steps.has(step) { fail Mistake { reason: "`{name}` is listed twice" } }
    steps.add(step)
  }

  steps.keys()
}

fn Draft.read_inputs(self, names: Str) -> List<FieldId> {
  claim if succeeds { message.has_no_repeats(result) }
  claim if succeeds {
    every input in result {
      message.can_read(@steps, input, message.counts(@request, @reply, @temps))
    }
  }

  var inputs = Set<FieldId>()
  for name in names.words() {
    id = @field_named(name)
    if inputs.has(id) { fail Mistake { reason: "`{name}` is listed twice" } }
    if id is not :request(_) and not @written.has(id) {
      fail Mistake { reason: "`{name}` is read before the step that writes it" }
    }

    inputs.add(id)
  }

  inputs.keys()
}

fn Draft.read_outputs(self, names: Str) -> List<FieldId> {
  claim if succeeds { message.has_no_repeats(result) }
  claim if succeeds {
    every id in result {
      message.is_result(id, message.counts(@request, @reply, @temps)) and not @written.has(id)
    }
  }

  var outputs = Set<FieldId>()
  for name in names.words() {
    id = @field_named(name)
    if id is :request(_) {
      fail Mistake { reason: "`{name}` isn't a reply field or a working value" }
    }

    if @written.has(id) or outputs.has(id) { fail Mistake { reason: "`{name}` is written twice" } }

    outputs.add(id)
  }

  outputs.keys()
}

fn Draft.field_named(self, name: Str) -> FieldId {
  @fields.get(name) else fail Mistake { reason: "no field named `{name}` is listed above" }
}

fn Draft.finish(self) -> Message {
  for index, field in @reply { @check_written(:reply(index), field.name) }
  for index, temp in @temps { @check_written(:temp(index), temp.name) }
  Message(@name, @buffer_size, @max_reply else @buffer_size, @request, @reply, @temps, @steps)
}

fn Draft.check_written(self, id: FieldId, name: Str) {
  if not @written.has(id) {
    fail BadLine { line: @line, reason: "no step writes `{name}`" }
  }
}

fn check_name(name: Str, is_taken: Bool) {
  if not name.bytes.all(byte => byte.is_letter() or byte.is_digit() or byte == '_') {
    fail Mistake { reason: "a name can only have ASCII letters, digits and _, but found `{name}`" }
  }

  if is_taken { fail Mistake { reason: "the name `{name}` is already used" } }
}

fn length(word: Str) -> Length {
  if number(word) is some(value) and Length.of(value) is some(size) { return size }
  fail Mistake { reason: "expected a size from 1 to {max_buffer}, but found `{word}`" }
}

fn offset(word: Str) -> Offset {
  if number(word) is some(value) and Offset.of(value) is some(start) { return start }
  fail Mistake { reason: "expected an offset from 0 to {max_buffer}, but found `{word}`" }
}

fn number(word: Str) -> Int? {
  if word.strip_prefix("0x") is some(hex) { hex.parse_digits(16) } else { word.parse_digits(10) }
}
