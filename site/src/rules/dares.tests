import ./festival { play_out, whole_evening }
import ./forks { Hedges }
import ./hints { Motive }
import ./luck { opening_seed }
import ./paths { GateId }
import ./setup { Setup }

fn met(evening: Festival) -> List<Dare> { Dare.all.filter(dare => dare.is_met(evening)) }

// How many of 20 evenings meet a dare, if the cakes start out behind these two gates.
fn successes(dare: Dare, setup: Setup, one: GateId, another: GateId) -> Int {
  List.filled_by(20, seed => seed).count(seed => {
    var evening = Festival(seed, setup)
    stocked = List.filled_by(8, gate => gate).filter(gate => evening.cakes.stalls[gate] > 0)
    if stocked[1] == one or stocked[0] == another {
      evening.move_cakes(stocked[0], another)
      evening.move_cakes(stocked[1], one)
    } else {
      evening.move_cakes(stocked[0], one)
      evening.move_cakes(stocked[1], another)
    }

    play_out(edit evening)
    dare.is_met(evening)
  })
}

// Decoys lead the way to the first gate, and hedges hide anyone who doesn't follow them.
fn everyone_left() -> Setup {
  var setup = Setup { sight: 6 }
  for fork in [0, 1, 3] {
    setup.toggle_decoys(fork, :left, 0)
    setup.hedges[fork] = Hedges { right: true }
  }

  setup
}

test "no dare is met before the evening is over, or by leaving the first one alone" {
  expect met(Festival(opening_seed, Setup {})) == []
  expect met(whole_evening(opening_seed, Setup {})) == []
}

test "every dare can be met" {
  expect successes(:feast, everyone_left(), 0, 0) >= 5
  expect successes(:goose_chase, everyone_left(), 7, 7) >= 5
  expect successes(:own_minds, Setup { sight: 2 }, 0, 1) >= 5
  expect successes(:grand_tour, Setup { sight: 0 }, 0, 7) >= 1
}

// Takes a step, having carried the cakes to whoever is next at a gate until this many are fed, and
// after that out of their way.
fn step_feeding(edit evening: Festival, fed: Int) {
  if evening.walking.first() is some(next) and paths.gate_at(next.lane) is some(gate) {
    to = if evening.cakes.handed_out < fed { gate } else { (gate + 1) % 8 }
    for from in 0..8 { evening.move_cakes(from, to) }
  }

  evening.step()
}

fn evening_feeding(fed: Int, setup: Setup) -> Festival {
  var evening = Festival(1, setup)
  while not evening.is_over() { step_feeding(edit evening, fed) }
  expect evening.arrivals.count(guest => guest.has_cake) == fed
  evening
}

test "the feast takes 195 cakes, and one cake spoils the goose chase" {
  expect [0, 1, 194, 195, 200].map(fed => met(evening_feeding(fed, everyone_left())))
    == [[Dare.goose_chase], [], [], [Dare.feast], [Dare.feast]]
}

test "a dare isn't met while the last walker is still on the way" {
  (dare, fed) = each((Dare.feast, 200), (Dare.goose_chase, 0), (Dare.own_minds, 200))
  var evening = Festival(1, Setup { sight: 0 })
  while evening.arrivals.size < 199 { step_feeding(edit evening, fed) }
  expect met(evening) == []

  while evening.arrivals.size < 200 { step_feeding(edit evening, fed) }
  expect dare.is_met(evening)
}

test "the grand tour takes 15 people at every gate, with or without a cake" {
  var short_gates = Set<Int>(), narrow_wins = 0
  for seed in 0..600 {
    evening = whole_evening(seed, Setup { sight: 0 })
    guests = List.filled_by(8, gate => evening.arrivals.count(guest => guest.gate == gate))
    short = List.filled_by(8, gate => gate).filter(gate => guests[gate] < 15)
    expect Dare.grand_tour.is_met(evening) == short.is_empty()

    if short is [gate] and guests[gate] == 14 { short_gates.add(gate) }
    if guests.min() == 15 { narrow_wins += 1 }
  }

  // Both edges were tried, and each gate has been the only one that's short, by one guest.
  expect narrow_wins > 0 and short_gates.size == 8
}

test "minds of their own takes 100 cakes" {
  expect not Dare.own_minds.is_met(evening_feeding(99, Setup { sight: 0 }))
  expect Dare.own_minds.is_met(evening_feeding(100, Setup { sight: 0 }))
}

fn townspeople_with(motive: Motive, evening: Festival) -> Int {
  evening.passages.count(passage => not passage.is_decoy and passage.choice.motive == motive)
}

test "minds of their own takes 301 of the 600 choices, and decoys and coins don't help" {
  (hunches, is_met) = each((300, false), (301, true))

  // Once the walkers see nobody, the rest of their choices are all hunches.
  var evening = Festival(4, Setup { sight: 6 })
  evening.toggle_decoys(0, :left)
  while not evening.is_over() {
    copied = townspeople_with(:imitation, evening) + townspeople_with(:coin_toss, evening)
    if copied == 600 - hunches { evening.set_sight(0) }
    step_feeding(edit evening, 150)
  }

  expect townspeople_with(:hunch, evening) == hunches and townspeople_with(:coin_toss, evening) > 0
  expect Dare.own_minds.is_met(evening) == is_met
}
