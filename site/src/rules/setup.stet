// What the viewer has arranged, which stays in place from one run to the next.
import ./decoys { Troupe }
import ./forks { Hedges, Sight }
import ./paths { ForkId, Side, fork_count }

// `hedges` and `troupes` have an item for each fork.
pub data Setup {
  sight: Sight = 4,
  hedges: [Hedges; fork_count] = [Hedges {}; fork_count],
  troupes: [Troupe?; fork_count] = [none; fork_count],
}

pub fn Setup.has_decoys(self, fork: ForkId, side: Side) -> Bool { @troupes[fork]?.side == side }

pub fn Setup.hedge_count(self) -> Int {
  @hedges.count(hedges => hedges.left) + @hedges.count(hedges => hedges.right)
}

pub fn Setup.troupe_count(self) -> Int { @troupes.count(troupe => troupe is not none) }

// A fork has room for one troupe, so decoys that go one way replace any that go the other.
pub fn Setup.toggle_decoys(edit self, fork: ForkId, side: Side, now: Size) {
  @troupes[fork] = if @has_decoys(fork, side) { none } else { Troupe(side, now) }
}

// The same setup, with its decoys marching as if they'd been planted at a run's first moment.
pub fn Setup.at_start(self) -> Setup {
  claim result.sight == @sight and result.hedges == @hedges
  claim every fork in 0..fork_count {
    result.troupes[fork] == @troupes[fork].map(troupe => Troupe(troupe.side, 0))
  }

  var fresh = self
  for edit planted in fresh.troupes { planted = planted.map(troupe => Troupe(troupe.side, 0)) }
  fresh
}
