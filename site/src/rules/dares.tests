import ./festival { play_out, whole_run }
import ./forks { Hedges }
import ./hints { Motive }
import ./luck { opening_seed }
import ./paths { GateId }
import ./setup { Setup }

fn met(festival: Festival) -> List<Dare> { Dare.all.filter(dare => dare.is_met(festival)) }

// How many of 20 evenings meet a dare, if the cakes start out behind these two gates.
fn successes(dare: Dare, setup: Setup, one: GateId, another: GateId) -> Int {
  List.filled_by(20, seed => seed).count(seed => {
    var festival = Festival(seed, setup)
    stocked = List.filled_by(8, gate => gate).filter(gate => festival.cakes.stalls[gate] > 0)
    if stocked[1] == one or stocked[0] == another {
      festival.move_cakes(stocked[0], another)
      festival.move_cakes(stocked[1], one)
    } else {
      festival.move_cakes(stocked[0], one)
      festival.move_cakes(stocked[1], another)
    }

    play_out(edit festival)
    dare.is_met(festival)
  })
}

// Decoys lead the way to the first gate, and hedges hide anyone who doesn't follow them.
fn everyone_left() -> Setup {
  var setup = Setup { sight: 6 }
  for fork in [0, 1, 3] {
    setup.toggle_decoys(fork, :left, 0)
    setup.hedges[fork] = Hedges { right: true }
  }

  setup
}

test "no dare is met before the evening is over, or by leaving the first one alone" {
  expect met(Festival(opening_seed, Setup {})) == []
  expect met(whole_run(opening_seed, Setup {})) == []
}

test "every dare can be met" {
  expect successes(:feast, everyone_left(), 0, 0) >= 5
  expect successes(:goose_chase, everyone_left(), 7, 7) >= 5
  expect successes(:own_minds, Setup { sight: 2 }, 0, 1) >= 5
  expect successes(:grand_tour, Setup { sight: 0 }, 0, 7) >= 1
}

// Takes a step, having carried the cakes to whoever is next at a gate until this many are fed, and
// after that out of their way.
fn step_feeding(edit festival: Festival, fed: Int) {
  if festival.walking.first() is some(next) and paths.gate_at(next.lane) is some(gate) {
    to = if festival.cakes.handed_out < fed { gate } else { (gate + 1) % 8 }
    for from in 0..8 { festival.move_cakes(from, to) }
  }

  festival.step()
}

fn run_feeding(fed: Int, setup: Setup) -> Festival {
  var festival = Festival(1, setup)
  while not festival.is_over() { step_feeding(edit festival, fed) }
  expect festival.arrivals.count(guest => guest.has_cake) == fed
  festival
}

test "the feast takes 195 cakes, and one cake spoils the goose chase" {
  expect [0, 1, 194, 195, 200].map(fed => met(run_feeding(fed, everyone_left())))
    == [[Dare.goose_chase], [], [], [Dare.feast], [Dare.feast]]
}

test "a dare isn't met while the last walker is still on the way" {
  (dare, fed) = each((Dare.feast, 200), (Dare.goose_chase, 0), (Dare.own_minds, 200))
  var festival = Festival(1, Setup { sight: 0 })
  while festival.arrivals.size < 199 { step_feeding(edit festival, fed) }
  expect met(festival) == []

  while festival.arrivals.size < 200 { step_feeding(edit festival, fed) }
  expect dare.is_met(festival)
}

test "the grand tour takes 15 people at every gate, with or without a cake" {
  var short_gates = Set<Int>(), narrow_wins = 0
  for seed in 0..600 {
    festival = whole_run(seed, Setup { sight: 0 })
    guests = List.filled_by(8, gate => festival.arrivals.count(guest => guest.gate == gate))
    short = List.filled_by(8, gate => gate).filter(gate => guests[gate] < 15)
    expect Dare.grand_tour.is_met(festival) == short.is_empty()

    if short is [gate] and guests[gate] == 14 { short_gates.add(gate) }
    if guests.min() == 15 { narrow_wins += 1 }
  }

  // Both edges were tried, and each gate has been the only one that's short, by one guest.
  expect narrow_wins > 0 and short_gates.size == 8
}

test "minds of their own takes 100 cakes" {
  expect not Dare.own_minds.is_met(run_feeding(99, Setup { sight: 0 }))
  expect Dare.own_minds.is_met(run_feeding(100, Setup { sight: 0 }))
}

fn townspeople_with(motive: Motive, festival: Festival) -> Int {
  festival.passages.count(passage => not passage.is_decoy and passage.choice.motive == motive)
}

test "minds of their own takes 301 of the 600 choices, and decoys and coins don't help" {
  (hunches, is_met) = each((300, false), (301, true))

  // Once the walkers see nobody, the rest of their choices are all hunches.
  var festival = Festival(4, Setup { sight: 6 })
  festival.toggle_decoys(0, :left)
  while not festival.is_over() {
    copied = townspeople_with(:imitation, festival) + townspeople_with(:coin_toss, festival)
    if copied == 600 - hunches { festival.set_sight(0) }
    step_feeding(edit festival, 150)
  }

  expect townspeople_with(:hunch, festival) == hunches
    and townspeople_with(:coin_toss, festival) > 0
  expect Dare.own_minds.is_met(festival) == is_met
}
