// What the engineers tell the planner about one request and its reply.

// The checks run a plan on real memory, so a buffer needs some limit. This one is far beyond any
// chip that has room for only one message.
pub const max_buffer = 1 << 20

pub type Offset = Int where 0 <= it <= max_buffer
pub type Length = Int where 1 <= it <= max_buffer

pub data RequestField { name: Text, size: Length, offset: Offset }
pub data ReplyField { name: Text, size: Length, pin: Offset? }

// A position in a message's list of request fields, or in its list of reply fields.
pub type FieldId = request(Size) | reply(Size)

pub data Step {
  name: Text,
  inputs: List<FieldId>,
  outputs: List<Size>,  // These are reply fields.
  reads_first: Bool,    // It finishes reading before it starts to write.
}

// The request's fields are in order of offset and don't overlap. Exactly one step writes each reply
// field, and it's listed before any step that reads that field.
pub data Message {
  name: Text,
  buffer_size: Length,
  max_reply: Length,
  request: List<RequestField>,
  reply: List<ReplyField>,
  steps: List<Step>,
}

pub fn RequestField.end(self) -> Int { @offset + @size }

pub fn Message.request_size(self) -> Int {
  if @request.last() is some(field) { field.end() } else { 0 }
}

pub fn Message.name_of(self, id: FieldId) -> Str {
  match id {
    :request(field) => @request[field].name
    :reply(field) => @reply[field].name
  }
}

pub fn Message.size_of(self, id: FieldId) -> Length {
  match id {
    :request(field) => @request[field].size
    :reply(field) => @reply[field].size
  }
}

// Returns the range of request fields that share a byte with `start..start + size`.
pub fn Message.request_under(self, start: Int, size: Int) -> (Int, Int) {
  first = @request.partition_point(field => field.end() <= start)
  var past = first
  while past < @request.size and @request[past].offset < start + size { past += 1 }
  (first, past)
}

// A reply ends where its last field does.
pub fn Message.reply_size(self, offsets: [Size]) -> Size {
  var end: Size = 0
  for index, field in @reply { end = max(end, offsets[index] + field.size) }
  end
}

// No layout is shorter than this, though there may be none that's this short.
pub fn Message.shortest_reply(self) -> Int {
  var total = 0, pinned_end = 0
  for field in @reply {
    total += field.size
    if field.pin is some(offset) { pinned_end = max(pinned_end, offset + field.size) }
  }

  max(total, pinned_end)
}
