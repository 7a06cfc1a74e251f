// What the chip has to do to turn a request into its reply.
import ./message { FieldId }

pub type Area = buffer | scratch
pub data Place { area: Area, offset: Size }

pub fn in_buffer(offset: Size) -> Place { Place { area: :buffer, offset } }
pub fn in_scratch(offset: Size) -> Place { Place { area: :scratch, offset } }

pub type Action =
  // Copies a request field or a working value, a byte at a time and from the lowest up. It's
  // printed as a `save` if it's from the buffer, and as a `move` if it's from elsewhere in scratch.
  | copy_to_scratch(id: FieldId, from: Place, to: Size)
  // Runs a step, with one source for each of its inputs and one target for each of its outputs.
  | run(step: Size, sources: List<Place>, targets: List<Place>)
  // Clears what's left of a secret, a gap in the reply, or the scratch space.
  | zero(place: Place, size: Size)

// The reply starts at the beginning of the buffer, and `offsets` has one item for each field of it.
pub data Plan { offsets: List<Size>, reply_size: Size, scratch_size: Size, actions: List<Action> }
