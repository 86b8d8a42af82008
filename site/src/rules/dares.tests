import ./festival { play_out, whole_evening }
import ./forks { Hedges }
import ./paths { GateId }
import ./setup { Setup }

fn met(evening: Festival) -> List<Dare> { Dare.all.filter(dare => dare.is_met(evening)) }

// How many of 20 evenings meet a dare, if the cakes start out behind these two gates.
fn successes(dare: Dare, setup: Setup, one: GateId, another: GateId) -> Int {
  List.filled_by(20, seed => seed).count(seed => {
    var evening = Festival(seed, setup)
    stocked = List.filled_by(8, gate => gate).filter(gate => evening.cakes.stalls[gate] > 0)
    if stocked[1] == one or stocked[0] == another {
      evening.move_cakes(stocked[0], another)
      evening.move_cakes(stocked[1], one)
    } else {
      evening.move_cakes(stocked[0], one)
      evening.move_cakes(stocked[1], another)
    }

    play_out(edit evening)
    dare.is_met(evening)
  })
}

// Decoys lead the way to the first gate, and hedges hide anyone who doesn't follow them.
fn everyone_left() -> Setup {
  var setup = Setup { sight: 6 }
  for fork in [0, 1, 3] {
    setup.toggle_decoys(fork, :left, 0)
    setup.hedges[fork] = Hedges { right: true }
  }

  setup
}

test "no dare is met before the evening is over, or by leaving the first one alone" {
  expect met(Festival(136, Setup {})) == []
  expect met(whole_evening(136, Setup {})) == []
}

test "every dare can be met" {
  expect successes(:feast, everyone_left(), 0, 0) >= 5
  expect successes(:goose_chase, everyone_left(), 7, 7) >= 5
  expect successes(:own_minds, Setup { sight: 2 }, 0, 1) >= 5
  expect successes(:grand_tour, Setup { sight: 0 }, 0, 7) >= 1
}
