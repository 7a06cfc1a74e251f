// What the engineers tell the planner about one request and its reply.

// The checks run a plan on real memory, so a buffer needs some limit. This one is far beyond any
// chip that has room for only one message.
pub const max_buffer = 1 << 20

// The most that a message's working values may add up to.
pub const max_temp_bytes = 1 << 20

pub type Offset = Int where 0 <= it <= max_buffer
pub type Length = Int where 1 <= it <= max_buffer

pub data RequestField { name: Text, size: Length, offset: Offset, is_secret: Bool }
pub data ReplyField { name: Text, size: Length, pin: Offset? }

// A working value, which isn't part of the reply and lives only in scratch.
pub data Temp { name: Text, size: Length }

// A position in a message's list of request fields, of reply fields or of working values.
pub type FieldId = request(Size) | reply(Size) | temp(Size)

// How long each of those lists is.
pub spec data Counts { request: Int, reply: Int, temps: Int }

pub data Step {
  name: Text,
  inputs: List<FieldId>,
  outputs: List<FieldId>,
  reads_first: Bool,  // It finishes reading before it starts to write.
  after: List<Size>,  // These steps have to run before it.
}

pub type Message {
  pub readonly name: Text,
  pub readonly buffer_size: Length,
  pub readonly max_reply: Length,
  pub readonly request: List<RequestField>,
  pub readonly reply: List<ReplyField>,
  pub readonly temps: List<Temp>,
  pub readonly steps: List<Step>,
}
  claim @max_reply <= @buffer_size
  claim is_laid_out(@request, @buffer_size)
  claim can_run_as_listed(@steps, counts(@request, @reply, @temps))
  claim every field in 0..@reply.size { has_writer(@steps, :reply(field)) }
  claim every temp in 0..@temps.size { has_writer(@steps, :temp(temp)) }
  claim @temps.sum(temp => temp.size) <= max_temp_bytes

// The request's fields are inside the buffer, in order of offset, and don't overlap.
pub spec fn is_laid_out(request: [RequestField], buffer_size: Int) -> Bool {
  every index, field in request {
    field.offset + field.size <= buffer_size and every earlier in 0..index {
      request[earlier].offset + request[earlier].size <= field.offset
    }
  }
}

pub spec fn counts(request: [RequestField], reply: [ReplyField], temps: [Temp]) -> Counts {
  Counts { request: request.size, reply: reply.size, temps: temps.size }
}

pub spec fn can_run_as_listed(steps: [Step], listed: Counts) -> Bool {
  every index, step in steps { can_follow(steps[..index], step, listed) }
}

// The step waits only for earlier steps, reads only request fields and earlier results, and writes
// only new results, if any.
pub spec fn can_follow(earlier: [Step], step: Step, listed: Counts) -> Bool {
  has_no_repeats(step.inputs)
    and has_no_repeats(step.outputs)
    and (every awaited in step.after { awaited < earlier.size })
    and (every output in step.outputs {
      is_result(output, listed) and not has_writer(earlier, output)
    })
    and every input in step.inputs { can_read(earlier, input, listed) }
}

pub spec fn can_read(earlier: [Step], id: FieldId, listed: Counts) -> Bool {
  if id is :request(field) { return field < listed.request }
  is_result(id, listed) and has_writer(earlier, id)
}

// It's in the message, and is for a step to write.
pub spec fn is_result(id: FieldId, listed: Counts) -> Bool {
  match id {
    :request(_) => false
    :reply(field) => field < listed.reply
    :temp(temp) => temp < listed.temps
  }
}

pub spec fn has_writer(steps: [Step], id: FieldId) -> Bool {
  any step in steps {
    any output in step.outputs { output == id }
  }
}

pub spec fn has_no_repeats<T: Exact>(items: [T]) -> Bool {
  every index, item in items {
    every earlier in 0..index { items[earlier] != item }
  }
}

pub fn Message.new(
  name: Str,
  buffer_size: Length,
  max_reply: Length,
  request: [RequestField],
  reply: [ReplyField],
  temps: [Temp],
  steps: [Step],
) -> Message {
  proved require max_reply <= buffer_size
  proved require is_laid_out(request, buffer_size)
  proved require can_run_as_listed(steps, counts(request, reply, temps))
  proved require every field in 0..reply.size { has_writer(steps, :reply(field)) }
  proved require every temp in 0..temps.size { has_writer(steps, :temp(temp)) }
  proved require temps.sum(temp => temp.size) <= max_temp_bytes

  Message { name, buffer_size, max_reply, request, reply, temps, steps }
}

pub fn RequestField.end(self) -> Int { @offset + @size }

pub fn Message.request_size(self) -> Int {
  if @request.last() is some(field) { field.end() } else { 0 }
}

pub fn Message.listed_order(self) -> List<Size> { List<Size>.filled_by(@steps.size, step => step) }

pub fn Message.has_secrets(self) -> Bool { @request.any(field => field.is_secret) }

pub fn Message.name_of(self, id: FieldId) -> Str {
  match id {
    :request(field) => @request[field].name
    :reply(field) => @reply[field].name
    :temp(temp) => @temps[temp].name
  }
}

pub fn Message.size_of(self, id: FieldId) -> Length {
  match id {
    :request(field) => @request[field].size
    :reply(field) => @reply[field].size
    :temp(temp) => @temps[temp].size
  }
}

// Returns the range of request fields that share a byte with `start..start + size`.
pub fn Message.request_under(self, start: Int, size: Int) -> (Int, Int) {
  first = @request.partition_point(field => field.end() <= start)
  var past = first
  while past < @request.size and @request[past].offset < start + size { past += 1 }
  (first, past)
}

// A reply ends where its last field does, so its size includes any gaps.
pub fn Message.reply_size(self, offsets: [Size]) -> Size {
  var end: Size = 0
  for index, field in @reply { end = max(end, offsets[index] + field.size) }
  end
}

// No plan needs less scratch than this, since all the working values that a step reads or writes
// are in scratch together.
pub fn Message.scratch_floor(self) -> Int {
  @steps.map(step => @temp_bytes(step.inputs) + @temp_bytes(step.outputs)).max() else 0
}

pub fn Message.temp_bytes(self, ids: [FieldId]) -> Int {
  ids.sum(id => if id is :temp(temp) { Int(@temps[temp].size) } else { 0 })
}

pub fn Message.sum_of_reply_fields(self) -> Int { @reply.sum(field => Int(field.size)) }

// Returns the same message with `max_reply` at the sum of its fields.
pub fn Message.without_gaps(self) -> Message {
  require 1 <= @sum_of_reply_fields() <= @max_reply

  Message { ..self, max_reply: @sum_of_reply_fields() }
}

// No layout is shorter than this, though there may be none that's this short.
pub fn Message.shortest_reply(self) -> Int {
  var pinned_end = 0
  for field in @reply {
    if field.pin is some(offset) { pinned_end = max(pinned_end, offset + field.size) }
  }

  max(@sum_of_reply_fields(), pinned_end)
}
