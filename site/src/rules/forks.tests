// A fork where people turned these ways, ten ticks apart, starting at tick 0.
fn fork_after(sides: [Side]) -> Fork {
  var fork = Fork(0)
  for i, side in sides {
    _ = fork.pass(Hint.planted(side), 10 * i, 6, Hedges {}, :left)
  }

  fork
}

// Whether any line of people at a fork would make someone with the faintest hint imitate it.
pub fn allows_imitation(sight: Sight, hedges: Hedges) -> Bool {
  List.filled_by(64, bits => List.filled_by(6, k => Side.all[(bits >> k) & 1])).any(line => {
    var fork = fork_after(line)
    fork.pass(hints.hint_for(:left, 1), 60, sight, hedges, :left).motive == :imitation
  })
}

test "a walker sees only the last few turns" {
  fork = fork_after([:right, :right, :left, :left, :left, :right, :left, :left])
  expect fork.seen(80, 3, Hedges {}) == [:left, :left, :right]
  expect fork.seen(80, 6, Hedges {}) == [:left, :left, :right, :left, :left, :left]
  expect fork.seen(80, 0, Hedges {}) == []
}

test "people pass out of view three seconds after they turn" {
  fork = fork_after([:right, :left])
  expect fork.seen(179, 4, Hedges {}) == [:left, :right]
  expect fork.seen(180, 4, Hedges {}) == [:left]
  expect fork.seen(190, 4, Hedges {}) == []
}

test "a hedge hides those who turned its way, and doesn't bring earlier people into view" {
  fork = fork_after([:right, :left, :right, :left])
  expect fork.seen(40, 3, Hedges { left: true }) == [:right]
  expect fork.seen(40, 3, Hedges { right: true }) == [:left, :left]
  expect fork.seen(40, 3, Hedges { left: true, right: true }) == []
}
