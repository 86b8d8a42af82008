test "three turns lead to a gate, and the gates are counted from the left" {
  var reached = List<GateId?>()
  for first in Side.all {
    for second in Side.all {
      for third in Side.all {
        reached.push(gate_at(after(after(after(0, first), second), third)))
      }
    }
  }

  expect reached == [0, 1, 2, 3, 4, 5, 6, 7]
}

test "a fork isn't a gate" (fork: ForkId) { expect gate_at(fork) is none }

test "a turn gives up the gates on the other side" {
  expect List.filled_by(8, gate => leads_to(0, gate)).all(is_open => is_open)
  expect List.filled_by(8, gate => gate).filter(gate => leads_to(2, gate)) == [4, 5, 6, 7]
  expect List.filled_by(8, gate => gate).filter(gate => leads_to(4, gate)) == [2, 3]
  expect List.filled_by(8, gate => gate).filter(gate => leads_to(12, gate)) == [5]
}
