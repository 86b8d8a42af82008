// What can be seen at a fork. It remembers only which way people turned and when, so that's all
// that one walker can ever learn from another.
import ./hints { Choice, Hint, longest_sight }
import ./paths { ForkId, Side }

// Time is counted in whole ticks from the start of the run.
pub const ticks_per_second = 60

// After this long, someone is too far up the lane to be seen from the fork.
pub const ticks_in_view = 3 * ticks_per_second

// How many of the people ahead a walker looks at.
pub type Sight = Int where 0 <= it <= longest_sight

// A hedge on a corner hides everyone who has turned round it.
pub data Hedges { left: Bool = false, right: Bool = false }

pub fn Hedges.hide(self, side: Side) -> Bool {
  if side == :left { @left } else { @right }
}

pub fn Hedges.toggle(edit self, side: Side) {
  if side == :left { @left = not @left } else { @right = not @right }
}

pub data Turn { side: Side, at: Size }

// `turns` has the latest first.
pub type Fork { pub readonly id: ForkId, pub readonly turns: List<Turn> = [] }

pub fn Fork.new(id: ForkId) -> Fork { Fork { id } }

// The ways that the last few people turned, latest first, whether or not a hedge hides them.
pub fn Fork.ahead(self, now: Size, sight: Sight) -> List<Side> {
  @turns[..min(sight, @turns.size)]
    .filter(turn => now - turn.at < ticks_in_view)
    .map(turn => turn.side)
}

// The turns that someone who reaches the fork now actually sees.
pub fn Fork.seen(self, now: Size, sight: Sight, hedges: Hedges) -> List<Side> {
  claim result.size <= sight

  // Every recent turn that isn't behind a hedge is seen, and nothing else is.
  claim every side: Side {
    spec is_hedged = if side == :left { hedges.left } else { hedges.right }
    spec recent = @turns[..min(sight, @turns.size)].count(
      turn => turn.side == side and now - turn.at < ticks_in_view
    )
    result.count(other => other == side) == (if is_hedged { 0 } else { recent })
  }

  @ahead(now, sight).filter(side => not hedges.hide(side))
}

// Someone comes to the fork, looks, chooses, and is then there to be seen by those behind.
pub fn Fork.pass(
  edit self,
  hint: Hint,
  now: Size,
  sight: Sight,
  hedges: Hedges,
  coin: Side,
) -> Choice {
  claim result == hint.choose(@id, old @seen(now, sight, hedges), coin)
  claim if hedges.left and hedges.right { result.motive == :hunch }
  claim if sight <= 1 { result.motive != :imitation }

  // The walker leaves nothing behind but the turn itself.
  claim @id == old @id
  claim @turns
    == [Turn { side: result.side, at: now }] + old @turns[..min(@turns.size, longest_sight - 1)]

  choice = hint.choose(@id, @seen(now, sight, hedges), coin)
  @turns.truncate(longest_sight - 1)
  @turns.insert(0, Turn { side: choice.side, at: now })
  choice
}
