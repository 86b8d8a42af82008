// A run's cakes. Other modules can only change them through these methods, so the rules here
// hold whatever the crowd and the viewer do.
import ./paths { ForkId, GateId, Place, Side, gate_count }

pub const supply = 200

// One stall's cakes were carried to another. `earlier` has all the stalls as they were until then.
pub data Move { from: GateId, to: GateId, earlier: List<Size> } where earlier.size == gate_count

// What a stall held just after this move.
spec fn Move.left_at(self, gate: GateId) -> Int {
  if gate == @from {
    0
  } else if gate == @to {
    @earlier[@to] + @earlier[@from]
  } else {
    @earlier[gate]
  }
}

spec fn Move.left_at_least(self, stalls: [Size]) -> Bool {
  stalls.size == gate_count and every gate in 0..gate_count { stalls[gate] <= @left_at(gate) }
}

// `stalls` has the number of cakes behind each gate. `moves` has those that can be taken back, with
// the latest last.
pub type Cakes {
  pub readonly stalls: List<Size>,
  pub readonly handed_out: Size,
  pub readonly moves: List<Move> = [],
} where stalls.size == gate_count
  // No cake is ever made or lost.
  claim @handed_out + @stalls.sum() == supply
  // The cakes are never behind more than two of the gates.
  claim @stalls.count(stock => stock > 0) <= 2
  // Between one move and the next the piles only shrink, so undoing can't make a third.
  claim every move in @moves {
    move.from != move.to and move.earlier.count(stock => stock > 0) <= 2
  }
  claim every i in 1..@moves.size { @moves[i - 1].left_at_least(@moves[i].earlier) }
  claim if @moves.last() is some(latest) { latest.left_at_least(@stalls) }

// The bakers leave half of the supply behind each of these gates.
pub fn Cakes.new(one: GateId, another: GateId) -> Cakes {
  claim result.handed_out == 0 and result.moves == []
  claim every gate in 0..gate_count {
    (result.stalls[gate] > 0) == (gate == one or gate == another)
  }

  var stalls: List<Size> = List.filled(gate_count, 0)
  stalls[one] += supply / 2
  stalls[another] += supply / 2
  Cakes { stalls, handed_out: 0 }
}

pub fn Cakes.remaining(self) -> Int {
  claim result + @handed_out == supply

  @stalls.sum()
}

// Gives a cake to someone who has come through this gate. Returns false if its stall is bare.
pub fn Cakes.hand_out(edit self, gate: GateId) -> Bool {
  claim result == (old @stalls[gate] > 0) and @moves == old @moves
  claim @handed_out == old @handed_out + (if result { 1 } else { 0 })
  claim every other in 0..gate_count { other == gate or @stalls[other] == (old @stalls)[other] }

  if @stalls[gate] == 0 { return false }
  @stalls[gate] -= 1
  @handed_out += 1
  true
}

// It's only a move if some cake would change stalls.
pub fn Cakes.is_a_move(self, from: GateId, to: GateId) -> Bool { from != to and @stalls[from] > 0 }

// Carries all of one stall's cakes to another.
pub fn Cakes.move(edit self, from: GateId, to: GateId) {
  claim @handed_out == old @handed_out
  claim from == to or @stalls[from] == 0
  claim every other in 0..gate_count {
    other == from or other == to or @stalls[other] == (old @stalls)[other]
  }

  claim if from == to or old @stalls[from] == 0 {
    identical(self, old self)
  } else {
    @moves == old @moves + [Move { from, to, earlier: old @stalls }]
  }

  if not @is_a_move(from, to) { return }
  carried = @stalls[from]
  @moves.push(Move { from, to, earlier: @stalls })
  @stalls[from] = 0
  @stalls[to] += carried
}

pub fn Cakes.can_undo(self) -> Bool { not @moves.is_empty() }

// Takes back the latest move, if there is one. A stall hands out its own cakes first, so those that
// were brought to it are the last to go.
pub fn Cakes.undo_move(edit self) {
  claim @handed_out == old @handed_out
  claim if old @moves.is_empty() { identical(self, old self) }
  claim if old @moves.last() is some(latest) {
    @moves + [latest] == old @moves
      and @stalls[latest.from] == min(latest.earlier[latest.from], (old @stalls)[latest.to])
      and every other in 0..gate_count {
        other == latest.from or other == latest.to or @stalls[other] == (old @stalls)[other]
      }
  }

  // No stall ends up with more than it had before the move. If no cake has been handed out since,
  // each has just what it had.
  claim if old @moves.last() is some(latest) {
    (every gate in 0..gate_count { @stalls[gate] <= latest.earlier[gate] })
      and if @handed_out + latest.earlier.sum() == supply { @stalls == latest.earlier }
  }

  Move { from, to, earlier } = @moves.pop() else return
  returned = min(earlier[from], @stalls[to])
  @stalls[to] -= returned
  @stalls[from] += returned

  proof sum_by_gates(@stalls)
  proof sum_by_gates(earlier)
}

// Spells out a sum for `undo_move`'s last claim. The prover then sees that if no stall has more
// than it had, and they add up to as much, each has just what it had.
proof fn sum_by_gates(stalls: [Size]) {
  require stalls.size == gate_count
  claim stalls.sum()
    == stalls[0] + stalls[1] + stalls[2] + stalls[3] + stalls[4] + stalls[5] + stalls[6] + stalls[7]
}

// How many cakes can still be reached from a place.
pub fn Cakes.beyond(self, place: Place) -> Int {
  spec first = paths.gates_beyond(place).0
  spec end = paths.gates_beyond(place).1
  claim result == @stalls[first..end].sum()

  var total = 0
  for gate, stock in @stalls {
    invariant total == @stalls[first..gate.clamp(first, end)].sum()

    if paths.leads_to(place, gate) { total += stock }
  }

  total
}

// The turn that has more cakes beyond it, or none if it makes no difference.
pub fn Cakes.better_side(self, fork: ForkId) -> Side? {
  spec to_the_left = @beyond(2 * fork + 1)
  spec to_the_right = @beyond(2 * fork + 2)
  claim (result == :left) == (to_the_left > to_the_right)
  claim (result == :right) == (to_the_right > to_the_left)

  (left, right) = (@beyond(paths.after(fork, :left)), @beyond(paths.after(fork, :right)))
  if left == right { none } else if left > right { :left } else { :right }
}
