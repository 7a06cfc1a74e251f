// The states that a search has ruled out, so that it needn't try them again. It forgets them when
// it's full, which costs the search time but can't change its answer.

// The most memory that a search spends on this, however long it runs.
pub const max_bytes = 256 << 20

// This is roughly what a Set takes for each key besides the key itself, while it's growing.
const overhead_bytes = 64

pub type DeadEnds<K: Key + Copy> { states: Set<K>, capacity: Size }
  claim @capacity > 0 and @states.size <= @capacity

// `state_bytes` is the size of one state, and `memory` is the most bytes to take in all.
pub fn DeadEnds.new<K: Key + Copy>(state_bytes: Size, memory: Size = max_bytes) -> DeadEnds<K> {
  DeadEnds { states: Set(), capacity: max(memory / (state_bytes + overhead_bytes), 1) }
}

pub fn DeadEnds.is_empty(self) -> Bool { @states.is_empty() }

pub fn DeadEnds.has(self, state: K) -> Bool { @states.has(state) }

// Returns false only if the state has been added before.
pub fn DeadEnds.add(edit self, take state: K) -> ignorable Bool {
  if @states.size == @capacity { @states.clear() }
  @states.put(state)
}

pub fn DeadEnds.clear(edit self) { @states.clear() }
