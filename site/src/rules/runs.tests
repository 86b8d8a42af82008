import random
import ./festival { whole_run }
import ./paths { Side }
import ./replay { any_meddling, meddle }
import ./setup { Setup }
import ./luck

pub fn first_run(seed: Int, setup: Setup) -> Run {
  Run(RunId { evening_number: 1, number: 1 }, whole_run(seed, setup), false)
}

// The ways that each townsperson has turned so far.
fn routes(festival: Festival) -> List<List<Side>> {
  var found = List.filled(200, List<Side>())
  for turn in festival.passages {
    if not turn.is_decoy { found[turn.walker].push(turn.choice.side) }
  }

  found
}

test "someone is swayed from their first turn that differs, whatever the viewer does" (
  seed: u16,
  setups: (Setup, Setup),
) {
  set_time_limit(5m)
  earlier = first_run(seed, setups.0)
  old_routes = routes(earlier.festival)
  var later = Festival(seed, setups.1), viewer = random.new(seed)
  while not later.is_over() {
    meddle(edit later, any_meddling(edit viewer))
    for _ in 0..viewer.below(400) { later.step() }
    swayed = earlier.swayed_in(later)
    for id, route in routes(later) { expect swayed.has(id) != old_routes[id].starts_with(route) }
  }

  expect earlier.swayed_in(later).size
    == later.arrivals.count(guest => guest.gate != earlier.festival.arrivals[guest.walker].gate)
}

test "at every moment of a run that's just like the last, nobody is swayed and as many are fed" {
  set_time_limit(2m)
  var setup = Setup {}
  if each(false, true) { setup.toggle_decoys(0, :right, 100) }
  earlier = first_run(luck.opening_seed, setup)
  var later = Festival(luck.opening_seed, setup)
  for _ in 0..6600 {
    later.step()
    expect earlier.swayed_in(later).size == 0
    expect earlier.fed_by(later.now) == later.cakes.handed_out
  }

  expect earlier.fed() == later.cakes.handed_out and earlier.fed() > 0
}

test "decoys are never swayed, and don't stand in for the townspeople who share their numbers" {
  var lefts = Setup { sight: 0 }, rights = Setup { sight: 0 }
  for fork in 0..7 {
    lefts.toggle_decoys(fork, :left, 0)
    rights.toggle_decoys(fork, :right, 0)
  }

  expect first_run(1, lefts).swayed_in(whole_run(1, rights)).size == 0

  // The first walker goes right by themselves, but left after decoys whom they can see.
  seen = Setup { ..lefts, sight: 6 }
  expect first_run(luck.opening_seed, lefts).swayed_in(whole_run(luck.opening_seed, seen)).has(0)
}
