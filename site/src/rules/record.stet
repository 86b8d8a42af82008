// What the record of a run's choices implies. These are words for the claims in festival.stet.
// The program never works them out, and they mustn't share code with it.
import ./festival { Passage }
import ./forks { Fork, Turn }
import ./hints { Hint }
import ./luck { Luck }
import ./paths { ForkId, Side }
import ./setup { Setup }

// Every turn that has been made at a fork, latest first.
pub spec fn turns_at(record: [Passage], fork: ForkId) -> [Turn] {
  latest = record.last() else return []
  earlier = turns_at(record[..record.size - 1], fork)
  if latest.fork == fork {
    [Turn { side: latest.choice.side, at: latest.at }] + earlier
  } else {
    earlier
  }
}

pub spec fn last_few(record: [Passage], fork: ForkId, how_many: Size) -> [Turn] {
  turns = turns_at(record, fork)
  turns[..min(how_many, turns.size)]
}

// A turn is in view if it's one of the last few, was made less than three seconds ago, and isn't
// behind a hedge.
pub spec fn in_view(record: [Passage], fork: ForkId, now: Size, setup: Setup) -> [Side] {
  hedges = setup.hedges[fork]
  last_few(record, fork, setup.sight)
    .filter(turn => now - turn.at < 180)
    .map(turn => turn.side)
    .filter(side => not (if side == :left { hedges.left } else { hedges.right }))
}

// A fork forgets all but its last six turns, and that never hides one that should be in view.
pub proof fn six_turns_are_enough(fork: Fork, record: [Passage], now: Size, setup: Setup) {
  require fork.turns == last_few(record, fork.id, 6)
  claim fork.seen(now, setup.sight, setup.hedges[fork.id]) == in_view(record, fork.id, now, setup)

  few = last_few(record, fork.id, setup.sight)
  prove fork.turns[..min(setup.sight, fork.turns.size)] == few
  prove fork.ahead(now, setup.sight)
    == few.filter(turn => now - turn.at < 180).map(turn => turn.side)
}

// A decoy's hint comes with their troupe, and anyone else's is the one that they left town with.
spec fn own_hint(passage: Passage, setup: Setup, first_hints: [Hint]) -> Hint? {
  if not passage.is_decoy { return first_hints.get(passage.walker) }
  troupe = setup.troupes[passage.fork] else return none
  Hint.planted(troupe.side)
}

// Whether a choice is the tally of the chooser's own hint and the earlier turns that were in view.
// A tie goes by their own coin for that fork.
pub spec fn is_own_tally(
  passage: Passage,
  earlier: [Passage],
  setup: Setup,
  first_hints: [Hint],
  luck: Luck,
) -> Bool {
  hint = own_hint(passage, setup, first_hints) else return false
  seen = in_view(earlier, passage.fork, passage.at, setup)
  walker = Size.of(passage.walker) else return false
  passage.choice == hint.choose(passage.fork, seen, luck.coin(walker, passage.fork))
}

// The place that a walker's turns so far have sent them toward. It's the first fork if they have
// none.
pub spec fn bound_for(record: [Passage], walker: Int) -> Int {
  latest = record.last() else return 0
  if latest.is_decoy or latest.walker != walker {
    return bound_for(record[..record.size - 1], walker)
  }

  2 * latest.fork + (if latest.choice.side == :left { 1 } else { 2 })
}
