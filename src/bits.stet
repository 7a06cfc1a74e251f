// Small sets of steps or of fields, kept as the bits of a u64.

pub const max_members = 64

// Returns the set that has just this member.
pub inline fn bit(index: Int) -> u64 { u64(1) << index }

pub inline fn pop_lowest(edit members: u64) -> Int {
  require members != 0

  lowest = members.trailing_zeros()
  members &= members - 1
  lowest
}
