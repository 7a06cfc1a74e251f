// What the engineers tell the planner about one request and its reply.

// The checks run a plan on real memory, so a buffer needs some limit. This one is far beyond any
// chip that has room for only one message.
pub const max_buffer = 1 << 20

pub type Offset = Int where 0 <= it <= max_buffer
pub type Length = Int where 1 <= it <= max_buffer

pub data RequestField { name: Text, size: Length, offset: Offset }
pub data ReplyField { name: Text, size: Length, pin: Offset? }

// A position in a message's list of request fields, or in its list of reply fields.
pub type FieldId = request(Size) | reply(Size)

pub data Step {
  name: Text,
  inputs: List<FieldId>,
  outputs: List<FieldId>,
  reads_first: Bool,  // It finishes reading before it starts to write.
  after: List<Size>,  // These steps have to run before it.
}

pub type Message {
  pub readonly name: Text,
  pub readonly buffer_size: Length,
  pub readonly max_reply: Length,
  pub readonly request: List<RequestField>,
  pub readonly reply: List<ReplyField>,
  pub readonly steps: List<Step>,
}
  claim @max_reply <= @buffer_size
  claim is_laid_out(@request, @buffer_size)
  claim can_run_as_listed(@steps, @request.size, @reply.size)
  claim every field in 0..@reply.size { has_writer(@steps, :reply(field)) }

// The request's fields are inside the buffer, in order of offset, and don't overlap.
pub spec fn is_laid_out(request: [RequestField], buffer_size: Int) -> Bool {
  every index, field in request {
    field.offset + field.size <= buffer_size and every earlier in 0..index {
      request[earlier].offset + request[earlier].size <= field.offset
    }
  }
}

pub spec fn can_run_as_listed(steps: [Step], request_count: Int, reply_count: Int) -> Bool {
  every index, step in steps { can_follow(steps[..index], step, request_count, reply_count) }
}

// The step waits only for earlier steps, reads only request fields and earlier results, and writes
// only new results, if any.
pub spec fn can_follow(earlier: [Step], step: Step, request_count: Int, reply_count: Int) -> Bool {
  has_no_repeats(step.inputs)
    and has_no_repeats(step.outputs)
    and (every awaited in step.after { awaited < earlier.size })
    and (every output in step.outputs {
      is_result(output, reply_count) and not has_writer(earlier, output)
    })
    and every input in step.inputs { can_read(earlier, input, request_count, reply_count) }
}

pub spec fn can_read(earlier: [Step], id: FieldId, request_count: Int, reply_count: Int) -> Bool {
  if id is :request(field) { return field < request_count }
  is_result(id, reply_count) and has_writer(earlier, id)
}

// It's in the message, and is for a step to write.
pub spec fn is_result(id: FieldId, reply_count: Int) -> Bool {
  match id {
    :request(_) => false
    :reply(field) => field < reply_count
  }
}

pub spec fn has_writer(steps: [Step], id: FieldId) -> Bool {
  any step in steps {
    any output in step.outputs { output == id }
  }
}

pub spec fn has_no_repeats<T: Exact>(items: [T]) -> Bool {
  every index, item in items {
    every earlier in 0..index { items[earlier] != item }
  }
}

pub fn Message.new(
  name: Str,
  buffer_size: Length,
  max_reply: Length,
  request: [RequestField],
  reply: [ReplyField],
  steps: [Step],
) -> Message {
  proved require max_reply <= buffer_size
  proved require is_laid_out(request, buffer_size)
  proved require can_run_as_listed(steps, request.size, reply.size)
  proved require every field in 0..reply.size { has_writer(steps, :reply(field)) }

  Message { name, buffer_size, max_reply, request, reply, steps }
}

pub fn RequestField.end(self) -> Int { @offset + @size }

pub fn Message.request_size(self) -> Int {
  if @request.last() is some(field) { field.end() } else { 0 }
}

pub fn Message.name_of(self, id: FieldId) -> Str {
  match id {
    :request(field) => @request[field].name
    :reply(field) => @reply[field].name
  }
}

pub fn Message.size_of(self, id: FieldId) -> Length {
  match id {
    :request(field) => @request[field].size
    :reply(field) => @reply[field].size
  }
}

// Returns the range of request fields that share a byte with `start..start + size`.
pub fn Message.request_under(self, start: Int, size: Int) -> (Int, Int) {
  first = @request.partition_point(field => field.end() <= start)
  var past = first
  while past < @request.size and @request[past].offset < start + size { past += 1 }
  (first, past)
}

// A reply ends where its last field does.
pub fn Message.reply_size(self, offsets: [Size]) -> Size {
  var end: Size = 0
  for index, field in @reply { end = max(end, offsets[index] + field.size) }
  end
}

// No layout is shorter than this, though there may be none that's this short.
pub fn Message.shortest_reply(self) -> Int {
  var total = 0, pinned_end = 0
  for field in @reply {
    total += field.size
    if field.pin is some(offset) { pinned_end = max(pinned_end, offset + field.size) }
  }

  max(total, pinned_end)
}
