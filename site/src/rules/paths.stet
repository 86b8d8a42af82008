// The paths from the town to the gates. They fork three times, so seven forks lead to eight gates.
//
//     7   8   9   10  11  12  13  14     the gates
//       3       4       5       6
//           1               2
//                   0                    the first fork

pub const fork_count = 7
pub const gate_count = 8
pub const place_count = fork_count + gate_count

// A place is a fork or a gate, numbered as above. A lane has the number of the place it leads to.
pub type Place = Int where 0 <= it < place_count
pub type ForkId = Int where 0 <= it < fork_count

// The gates are counted from the left.
pub type GateId = Int where 0 <= it < gate_count

// `sign` is what a side adds to a tally.
pub table Side | sign: Int {
  left         | -1
  right        | 1
}

pub fn Side.other(self) -> Side {
  if self == :left { :right } else { :left }
}

// Where a walker gets to by turning this way.
pub fn after(fork: ForkId, side: Side) -> Place {
  if side == :left { 2 * fork + 1 } else { 2 * fork + 2 }
}

pub fn gate_at(place: Place) -> GateId? { GateId.of(place - fork_count) }

pub fn place_of(gate: GateId) -> Place { gate + fork_count }

// The first gate that's above a place in the picture, and the one after the last.
pub spec fn gates_beyond(place: Place) -> (Int, Int) {
  match place {
    0 => (0, 8)
    1..=2 => (4 * (place - 1), 4 * place)
    3..=6 => (2 * (place - 3), 2 * (place - 2))
    else => (place - 7, place - 6)
  }
}

// Whether someone who has got to this place can still reach the gate.
pub fn leads_to(place: Place, gate: GateId) -> Bool {
  claim result == (gates_beyond(place).0 <= gate < gates_beyond(place).1)

  var behind: Int = place_of(gate)
  while behind > place {
    invariant 0 <= behind < place_count and gates_beyond(behind).0 <= gate < gates_beyond(behind).1

    behind = (behind - 1) / 2
  }

  behind == place
}

// How many turns it takes to get to a place.
pub table depth(place: Place) -> Int {
  0     => 0
  1..=2 => 1
  3..=6 => 2
  else  => 3
}
