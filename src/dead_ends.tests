test "as many dead ends are remembered as fit, and then they're all forgotten" {
  var known = DeadEnds<Int>.new(state_bytes: 8, memory: 2 * (8 + overhead_bytes))
  expect known.add(1) and not known.add(1) and known.add(2)
  expect known.has(1) and known.has(2) and not known.has(3)
  expect known.add(3)
  expect known.has(3) and not known.has(1) and not known.has(2)
}
