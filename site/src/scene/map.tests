test "each lane runs from its fork to the side that it's named for" (fork: ForkId, side: Side) {
  lane = paths.after(fork, side)
  expect (along(lane, 0) - position(fork)).length() < 0.01
  expect (along(lane, 1) - position(lane)).length() < 0.01
  expect heading(lane, 0.1).x * F32(side.sign) > 0.3 and heading(lane, 0.1).y < 0
}

test "a lane to a gate ends behind that gate" (gate: GateId) {
  expect (position(paths.place_of(gate)).x - gate_x(gate)).abs() < 0.01
}
