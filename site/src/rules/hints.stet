// A walker's private hint, and the tally that turns it into a choice. A Hint's fields are private
// to this file, and all that ever comes out of one is a choice.
import ./cakes { Cakes }
import ./luck { Luck }
import ./paths { ForkId, Side, fork_count }

// Nobody sees more than this many turns at a fork.
pub const longest_sight = 6

// A hint counts for as much as this many seen turns.
type Weight = Int where 1 <= it <= longest_sight + 1

// `ways` has the way that the hint points at each fork.
pub type Hint { ways: List<Side>, weight: Weight } where ways.size == fork_count

// Most hints are faint. A weightier one is rarer and is right more often, but none is certain.
table Source | weight: Weight | share: Int | percent_right: Int {
  whim       | 1              | 48         | 58
  gossip     | 2              | 31         | 65
  crumbs     | 3              | 16         | 72
  whiff      | 4              | 4          | 79
  tip_off    | 5              | 1          | 86
}

fn pick_source(drawn: Int) -> Source {
  var ticket = drawn
  for source in Source.all {
    if ticket < source.share { return source }
    ticket -= source.share
  }

  panic("the shares add up to 100")
}

// What someone picks up in town about where the cakes are now. It isn't updated if they move.
pub fn Hint.overheard(cakes: Cakes, luck: Luck, walker: Size) -> Hint {
  claim 1 <= result.weight <= 5

  draw = luck.hint_draw(walker)
  source = pick_source(draw.ticket)
  ways = List.filled_by(fork_count, fork => {
    better = cakes.better_side(fork) else draw.forks[fork].guess
    if draw.forks[fork].ticket < source.percent_right { better } else { better.other() }
  })

  Hint { ways, weight: source.weight }
}

// In any two runs of an evening, wherever the cakes are, a walker's hint is as strong. It points
// the same way at each fork whose better side, or lack of one, is the same.
pub proof fn same_luck_same_hint(luck: Luck, walker: Size, cakes: Cakes, others: Cakes) {
  spec one = Hint.overheard(cakes, luck, walker)
  spec other = Hint.overheard(others, luck, walker)
  claim one.weight == other.weight
  claim every fork in 0..fork_count {
    if cakes.better_side(fork) == others.better_side(fork) { one.ways[fork] == other.ways[fork] }
  }
}

// A decoy's hint, which outweighs the longest line of people that anyone can see.
pub fn Hint.planted(side: Side) -> Hint {
  claim result.weight == 7 and every way in result.ways { way == side }

  Hint { ways: List.filled(fork_count, side), weight: longest_sight + 1 }
}

// A choice is imitation if the turns that were seen outweigh the hint, even when the two agree. The
// walker would have gone that way whichever way the hint pointed, so the turn tells nobody
// anything.
pub type Motive = hunch | imitation | coin_toss

pub data Choice { side: Side, motive: Motive }

// How far the turns that were seen lean to the right.
pub fn lean(seen: [Side]) -> Int {
  claim result == seen.count(side => side == :right) - seen.count(side => side == :left)

  seen.sum(side => side.sign)
}

// `coin` is how a coin would land, if one were needed.
pub fn Hint.choose(self, fork: ForkId, seen: [Side], coin: Side) -> Choice {
  spec for_left =
    seen.count(side => side == :left) + (if @ways[fork] == :left { @weight } else { 0 })
  spec for_right =
    seen.count(side => side == :right) + (if @ways[fork] == :right { @weight } else { 0 })

  claim if for_left > for_right { result.side == :left }
  claim if for_right > for_left { result.side == :right }
  claim if for_left == for_right { result.side == coin }
  claim (result.motive == :coin_toss) == (for_left == for_right)
  claim (result.motive == :imitation) == (lean(seen).abs() > @weight)
  claim if result.motive == :hunch { result.side == @ways[fork] }

  crowd = lean(seen)
  tally = crowd + @weight * @ways[fork].sign
  if tally == 0 { return Choice { side: coin, motive: :coin_toss } }

  Choice {
    side: if tally < 0 { :left } else { :right },
    motive: if crowd.abs() > @weight { :imitation } else { :hunch },
  }
}

// Blue footprints never hide any knowledge, and gold ones always carry some: an imitator would
// have turned the same way with the opposite hint, and someone with a hunch might not have.
pub proof fn only_imitation_ignores_the_hint(
  hint: Hint,
  opposite: Hint,
  fork: ForkId,
  seen: [Side],
) {
  require opposite.weight == hint.weight and opposite.ways[fork] != hint.ways[fork]
  claim every coin: Side {
    (hint.choose(fork, seen, coin).motive == :imitation) == (every toss: Side {
      opposite.choose(fork, seen, toss).side == hint.choose(fork, seen, toss).side
    })
  }
}

// With nobody in sight, everyone follows their own hint.
pub proof fn alone_means_a_hunch(hint: Hint, fork: ForkId, coin: Side) {
  claim hint.choose(fork, [], coin) == Choice { side: hint.ways[fork], motive: :hunch }
}

// No crowd can turn a decoy.
pub proof fn decoys_never_waver(side: Side, fork: ForkId, seen: [Side], coin: Side) {
  require seen.size <= longest_sight
  claim Hint.planted(side).choose(fork, seen, coin).side == side
}
