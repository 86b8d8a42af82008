import random
import ../rules/festival { first_evening_at, play_out, whole_run, without_decoys }
import ../rules/luck { opening_seed }
import ../rules/replay { any_meddling, meddle }
import ../rules/setup { Setup }

test "people who can see nobody leave only gold prints" {
  found = prints(first_evening_at(1200, setup: Setup { sight: 0 }), 1200)
  expect found.size > 500 and found.all(print => print.color == gold)
}

test "no print is ahead of the walker who makes it" {
  festival = first_evening_at(240, setup: Setup { sight: 0 })
  expect festival.passages.size <= 3
  expect 2 <= prints(festival, 240).size <= 6
}

test "a coin toss leaves a print of each color in turn" {
  var found = List<Print>()
  choice = hints.Choice { side: :left, motive: :coin_toss }
  add_trail(edit found, Passage { walker: 0, fork: 0, choice, at: 0 }, 52, 52)
  expect found.map(print => print.color) == [gold, blue, gold, blue]
}

test "old trails are trodden out, so the prints never pile up" {
  expect prints(first_evening_at(5000, setup: Setup { sight: 0 }), 5000).size < 5000
}

test "decoys leave scarlet prints, and never gold ones" {
  var setup = Setup {}
  setup.toggle_decoys(6, :left, 0)
  found = prints(first_evening_at(200, setup: setup), 200)
  expect found.size > 20 and found.all(print => print.color == scarlet)
}

test "a hunch leaves only gold prints and imitation only blue, whichever way they lead" {
  (motive, color) = each((Motive.hunch, gold), (Motive.imitation, blue))
  (fork, side) = (each(0..7), each(paths.Side.left, paths.Side.right))
  var found = List<Print>()
  passage = Passage { walker: 9, fork, choice: hints.Choice { side, motive }, at: 100 }
  add_trail(edit found, passage, 250, 350)
  expect found.size >= 19 and found.all(print => print.color == color)
}

// Where each of a walker's feet comes down in a lane.
fn footfalls(trail: Passage) -> List<Vec2> {
  var found = List<Print>()
  add_trail(edit found, trail, 1000, F32(trail.at + 1000))
  found.map(print => print.at)
}

fn townspeople_in(lane: Place, festival: Festival) -> List<Passage> {
  festival.passages.filter(passage => passage.lane() == lane and not passage.is_decoy)
}

// The gold and blue prints that these people have left, and that still show.
fn prints_of(trails: [Passage], festival: Festival) -> List<Print> {
  spots = trails.flat_map(footfalls)
  prints(festival, F32(festival.now))
    .filter(print => print.color != scarlet and spots.has(print.at))
}

test "a lane that decoys march down ends the evening with its last five townspeople's trails" {
  var festival = first_evening_at(780)
  festival.toggle_decoys(0, :right)
  play_out(edit festival)
  trails = townspeople_in(2, festival)
  expect trails.size == 170 and festival.cakes.handed_out == 69

  found = prints_of(trails, festival)
  expect found.size == 150
  expect found.map(print => print.at) == trails[165..].flat_map(footfalls)
  expect found.all(print => print.color == gold or print.color == blue)
}

test "left alone, the first evening ends with 150 blue prints to the right of Market Cross" {
  festival = whole_run(opening_seed, Setup {})
  trails = townspeople_in(2, festival)
  expect trails.size == 152 and festival.cakes.handed_out == 104
  expect prints_of(trails, festival).map(print => print.color) == List.filled(150, blue)
}

// Moves the run on by five seconds, in which the viewer may change anything.
fn run_on(edit festival: Festival, edit viewer: random.Rng) {
  for _ in 0..300 {
    if viewer.chance(0.01) { meddle(edit festival, any_meddling(edit viewer)) }
    festival.step()
  }
}

test "the townspeople's prints are just what they'd be if no decoy had walked there" (
  seed: u16,
  setup: Setup,
) {
  set_time_limit(5m)
  var festival = Festival(seed, setup), viewer = random.stream(seed, 1)
  while not festival.is_over() {
    run_on(edit festival, edit viewer)
    now = F32(festival.now)
    expect prints(festival, now).filter(print => print.color != scarlet)
      == prints(without_decoys(festival), now)
  }
}

test "a print fades once five townspeople have walked over it, or any five if it's scarlet" (
  seed: u16,
  setup: Setup,
) {
  set_time_limit(5m)
  var festival = Festival(seed, setup), viewer = random.stream(seed, 1)
  while not festival.is_over() {
    run_on(edit festival, edit viewer)
    if festival.passages.is_empty() { continue }

    // This watches one spot, in a lane that somebody has taken.
    lane = festival.passages[viewer.below(festival.passages.size)].lane()
    step = viewer.below(ticks_to_walk(lane) / 13)
    trails = festival.passages.filter(passage => passage.lane() == lane)
    var spots = List<Vec2>(), expected = List<(Vec2, Bool)>()
    for i, trail in trails {
      spot = footfalls(trail).get(step) else continue
      spots.push(spot)
      reached = F32(festival.now) - (F32(step) + quirk(trail.walker, 9)) * 13
      over_it = trails[i + 1..].filter(other => F32(other.at + 100) <= reached)
      treads = if trail.is_decoy {
        over_it.size
      } else {
        over_it.count(other => not other.is_decoy)
      }

      if F32(trail.at) <= reached and treads < 5 { expected.push((spot, trail.is_decoy)) }
    }

    found = prints(festival, F32(festival.now)).filter(print => spots.has(print.at))
    expect found.map(print => (print.at, print.color == scarlet)) == expected
  }
}
