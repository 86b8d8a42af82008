// A troupe of decoys, who march round the same corner again and again to be seen doing it. They
// choose by the same tally as everyone else, and look like anyone else to those behind.
import ./paths { Side }

pub const troupe_size = 3
pub const ticks_to_approach = 70
const ticks_apart = 7
const ticks_per_round = 270

pub type Troupe { pub readonly side: Side, planted_at: u32 }

pub fn Troupe.new(side: Side, now: Size) -> Troupe {
  Troupe { side, planted_at: u32(now % ticks_per_round) }
}

// How long it is until one of its members next reaches the fork.
pub fn Troupe.ticks_until_turn(self, member: Int, now: Size) -> Int {
  (Int(@planted_at) + ticks_to_approach + member * ticks_apart - now).floor_mod(ticks_per_round)
}
