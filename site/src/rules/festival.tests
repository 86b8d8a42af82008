import random
import ./forks { Hedges, Sight }
import ./hints { is_about }
import ./luck { opening_seed }
import ./paths { Side }
import ./replay { any_meddling, meddle }

pub fn play_out(edit festival: Festival) {
  while not festival.is_over() { festival.step() }
}

pub fn whole_run(seed: Int, setup: Setup) -> Festival {
  var festival = Festival(seed, setup)
  play_out(edit festival)
  festival
}

// The evening that every visit opens on, as it stands at this tick if nobody meddles.
pub fn first_evening_at(tick: Int, setup: Setup = Setup {}) -> Festival {
  var festival = Festival(opening_seed, setup)
  for _ in 0..tick { festival.step() }
  festival
}

// Other files' tests get a walker's hint through this, as the program itself can't.
pub fn hint_of(walker: Walker) -> Hint { walker.hint }

// The same run with the decoys struck from its record, which only a test can make.
pub fn without_decoys(take festival: Festival) -> Festival {
  Festival { ..festival, passages: festival.passages.filter(passage => not passage.is_decoy) }
}

test "everyone comes once to the gate that their three turns lead to" {
  seed = each(0..5)
  festival = whole_run(seed, Setup {})
  expect festival.arrivals.map(arrival => arrival.walker) == List.filled_by(200, id => id)
  for arrival in festival.arrivals {
    turns = festival.passages.filter(passage => passage.walker == arrival.walker)
    [first, second, third] = turns.map(turn => if turn.choice.side == :right { 1 } else { 0 })
      else panic("a walker turns three times")
    expect arrival.gate == 4 * first + 2 * second + third
  }
}

test "a stall feeds the first hundred who come to it, and a bare one feeds nobody" {
  seed = each(0..10)
  stock = Festival(seed, Setup {}).cakes.stalls
  expect stock.count(cakes => cakes == 100) == 2

  festival = whole_run(seed, Setup {})
  for gate in 0..gate_count {
    for place_in_line, arrival in festival.arrivals.filter(arrival => arrival.gate == gate) {
      expect arrival.has_cake == (place_in_line < stock[gate])
    }
  }
}

test "tossed coins land both ways about equally" {
  tosses = List
    .filled_by(20, seed => whole_run(seed, Setup {}))
    .flat_map(festival => festival.passages.filter(passage => passage.choice.motive == :coin_toss))
  expect 45 <= tosses.count(toss => toss.choice.side == :left) * 100 / tosses.size <= 55
}

// How many of these evenings, with all the cakes on the right, send most people left at the first
// fork.
fn evenings_gone_wrong(evenings: Size, sight: Sight) -> Int {
  List.filled_by(evenings, seed => seed).count(seed => {
    var festival = Festival(seed, Setup { sight })
    for gate in 0..4 { festival.move_cakes(gate, 7) }
    play_out(edit festival)
    festival.arrivals.count(arrival => arrival.gate < 4) > 100
  })
}

test "a crowd that looks ahead sometimes goes wrong as a whole, and one that can't never does" {
  set_time_limit(2m)

  // About 88 in 1,000 go wrong, give or take 9.
  expect 50 <= evenings_gone_wrong(1000, 4) < 500

  // By sheer bad luck, one such evening in 30,000 would, so trying more would make this less
  // steady.
  expect evenings_gone_wrong(60, 0) == 0
}

test "decoys take over a fork, whichever way the crowd was going, and eat no cake" {
  set_time_limit(2m)
  side = each(Side.left, Side.right)
  var taken_over = 0
  for seed in 0..200 {
    var festival = Festival(seed, Setup {})
    for _ in 0..900 { festival.step() }
    festival.toggle_decoys(0, side)
    play_out(edit festival)

    later = festival.passages.filter(passage => passage.fork == 0 and passage.at > 900)
    decoys = later.filter(passage => passage.is_decoy)
    expect decoys[..4].map(passage => passage.at) == [970, 977, 984, 1240]
    expect decoys.all(passage => passage.choice.side == side)
    expect festival.arrivals.map(arrival => arrival.walker) == List.filled_by(200, id => id)

    followers = later.filter(passage => not passage.is_decoy)
    if followers.count(passage => passage.choice.side == side) * 4 > followers.size * 3 {
      taken_over += 1
    }
  }

  // Three in four follow them on about 196 of 200 evenings, give or take 2.
  expect taken_over >= 180
}

test "decoys that stand when a run starts march as if planted just then" (planted_at: u16) {
  var setup = Setup {}
  setup.toggle_decoys(0, :right, planted_at)
  var standing = Festival(1, setup), just_planted = Festival(1, Setup {})
  just_planted.toggle_decoys(0, :right)
  for _ in 0..400 {
    standing.step()
    just_planted.step()
  }

  expect standing.passages == just_planted.passages
  expect standing.passages.filter(turn => turn.is_decoy).map(turn => turn.at)
    == [70, 77, 84, 340, 347, 354]
}

test "decoys behind a hedge fool nobody" {
  var setup = Setup {}
  setup.hedges[0] = Hedges { left: true, right: true }
  setup.toggle_decoys(0, :left, 0)
  festival = whole_run(1, setup)
  expect festival.passages.all(passage => passage.fork != 0 or passage.choice.motive == :hunch)
}

test "those who leave town after the cakes are moved hear where they are now" {
  var heard = List<Hint>()
  for seed in 0..200 {
    var festival = Festival(seed, Setup {})
    for gate in 0..gate_count { festival.move_cakes(gate, 0) }
    for _ in 0..1000 { festival.step() }
    festival.move_cakes(0, 7)
    gone = population - festival.at_home
    for _ in 0..300 { festival.step() }
    heard.extend(festival.walking.filter(walker => walker.id >= gone).map(hint_of))
  }

  // Over all their weights, a little more than 63% of hints are right.
  expect is_about(63, heard.count(hint => hints.peek(hint, 0).0 == :right), heard.size)
}

// A hint could also leak through who sets out when, or through how a coin lands.
test "an evening goes just the same if every hint is forged except while its owner chooses" (
  seed: u16,
  setup: Setup,
) {
  set_time_limit(5m)
  var honest = Festival(seed, setup), forged = copy honest
  var meddler = random.stream(seed, 1), forger = random.stream(seed, 2)
  forgeries = List.filled_by(50, walker => Hint.overheard(honest.cakes, Luck(-1), walker))
  while not honest.is_over() {
    earlier = honest.passages.size
    honest.step()
    choosers = honest.passages[earlier..].filter(turn => not turn.is_decoy).map(turn => turn.walker)
    for edit walker in forged.walking {
      if choosers.has(walker.id) {
        owner = honest.walking.first_where(other => other.id == walker.id)
        walker.hint = owner?.hint else panic("someone who has just chosen is still on the road")
      } else if walker.since == forged.now {
        walker.hint = copy forgeries[forger.below(forgeries.size)]
      }
    }

    forged.step()
    if meddler.chance(0.01) {
      meddling = any_meddling(edit meddler)
      meddle(edit honest, meddling)
      meddle(edit forged, meddling)
    }
  }

  expect forged.passages == honest.passages and forged.arrivals == honest.arrivals
}

test "the first evening opens on a herd going left, then rights itself and feeds 104" {
  var festival = Festival(opening_seed, Setup {})
  expect festival.cakes.stalls == [0, 0, 0, 0, 0, 0, 100, 100]

  for _ in 0..13 * 60 { festival.step() }
  opening = festival.passages.filter(passage => passage.fork == 0)
  expect opening[opening.size - 20..].all(passage => passage.choice.side == :left)

  play_out(edit festival)
  expect festival.arrivals[100..].count(guest => guest.gate >= 4) > 90
  expect festival.cakes.handed_out == 104
}

test "decoys whom nobody can see send nobody to another gate" (seed: u16, setup: Setup) {
  set_time_limit(2m)
  expect whole_run(seed, Setup { ..setup, sight: 0 }).arrivals
    == whole_run(seed, Setup { sight: 0 }).arrivals
}

// How someone left home, and which side was the better one at each fork just then.
data Departure { at: Size, hint: Hint, better: List<Side?> }

// Plays a run out with a meddling viewer, and notes each departure.
fn watch_departures(edit festival: Festival, viewer_seed: Int) -> List<Departure> {
  var departures = List<Departure>(), viewer = random.new(viewer_seed)
  while not festival.is_over() {
    if viewer.chance(0.01) { meddle(edit festival, any_meddling(edit viewer)) }
    better = List.filled_by(fork_count, fork => festival.cakes.better_side(fork))
    festival.step()
    if festival.walking.last() is some(newest) and newest.id == departures.size {
      departures.push(Departure { at: festival.now, hint: newest.hint, better })
    }
  }

  departures
}

test "nothing that the viewer does changes anybody's luck" (
  seed: u16,
  setups: (Setup, Setup),
  viewer: u16,
) {
  set_time_limit(5m)
  var one = Festival(seed, setups.0), other = Festival(seed, setups.1)
  expect one.cakes == other.cakes
  (ones, others) = (watch_departures(edit one, viewer), watch_departures(edit other, -1))
  for id in 0..200 {
    expect ones[id].at == others[id].at
    for fork in 0..fork_count {
      (way, weight) = hints.peek(ones[id].hint, fork)
      (other_way, other_weight) = hints.peek(others[id].hint, fork)
      expect weight == other_weight
      if ones[id].better[fork] == others[id].better[fork] { expect way == other_way }
    }
  }

  for toss in one.passages.filter(passage => passage.choice.motive == :coin_toss) {
    again = other.passages.first_where(
      turn => turn.choice.motive == :coin_toss
        and turn.walker == toss.walker
        and turn.fork == toss.fork
    )
    expect again is none or again == toss
  }
}
