// A run that has finished, and how a later run of its evening compares with it. This is all for the
// viewer. A Festival never hears of it.
import ./festival { Festival }
import ./paths { Place }

// Evenings are numbered from 1, and so are the runs of each.
pub data RunId { evening_number: Int, number: Int }

// `festival` is as it stood when its last guest arrived, and `was_changed` says that the viewer
// changed it on the way. `taken` has each townsperson's lanes.
pub type Run {
  pub readonly id: RunId,
  pub readonly festival: Festival,
  pub readonly was_changed: Bool,
  taken: Set<(Int, Place)>,
}
  claim every walker: Int {
    every lane: Place {
      @taken.has((walker, lane)) == has_taken(@festival, walker, lane)
    }
  }

spec fn has_taken(festival: Festival, walker: Int, lane: Place) -> Bool {
  any turn in festival.passages {
    not turn.is_decoy and turn.walker == walker and turn.lane() == lane
  }
}

pub fn Run.new(id: RunId, take festival: Festival, was_changed: Bool) -> Run {
  claim result.id == id and result.festival == festival and result.was_changed == was_changed

  turns = festival.passages.filter(turn => not turn.is_decoy)
  taken = Set.of(turns.map(turn => (turn.walker, turn.lane())))
  Run { id, festival, was_changed, taken }
}

pub fn Run.fed(self) -> Int { @festival.cakes.handed_out }

pub fn Run.fed_by(self, now: Size) -> Int {
  @festival.arrivals.count(guest => guest.has_cake and guest.at <= now)
}

pub fn Run.hunches(self) -> Int {
  @festival.passages.count(turn => not turn.is_decoy and turn.choice.motive == :hunch)
}

// The townspeople who have made a turn in the later run that they didn't make in this one.
pub fn Run.swayed_in(self, later: Festival) -> Set<Int> {
  claim every walker: Int {
    result.has(walker) == any turn in later.passages {
      not turn.is_decoy and turn.walker == walker and not has_taken(@festival, walker, turn.lane())
    }
  }

  // A run that has gone just as this one did has swayed nobody.
  claim if @festival.passages.starts_with(later.passages) {
    every walker: Int { not result.has(walker) }
  }

  var swayed = Set<Int>()
  for turn in later.passages {
    if not turn.is_decoy and not @taken.has((turn.walker, turn.lane())) { swayed.add(turn.walker) }
  }

  swayed
}
