// What the chip has to do to turn a request into its reply.

pub type Area = buffer | scratch
pub data Place { area: Area, offset: Size }

pub type Action =
  // Copies a request field into scratch, from the buffer or from elsewhere in scratch. It goes
  // a byte at a time, from the lowest up.
  | save(field: Size, from: Place, to: Size)
  // Runs a step, with one source for each of its inputs and one target for each of its outputs.
  | run(step: Size, sources: List<Place>, targets: List<Place>)
  // Clears a gap in the reply.
  | zero(offset: Size, size: Size)

// The reply starts at the beginning of the buffer, and `offsets` has one item for each field of it.
pub data Plan { offsets: List<Size>, reply_size: Size, scratch_size: Size, actions: List<Action> }
