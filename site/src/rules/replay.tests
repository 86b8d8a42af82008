// Whole runs, replayed against a slow model while a viewer meddles. The model is written from
// README.md, and calls none of the rules. It shares only the real run's luck: when each walker
// leaves town and with what hint, and how their coin lands at each fork.
import random { Rng }
import ./festival { Arrival, Festival, Passage, hint_of }
import ./forks { Sight }
import ./hints { Choice, Hint, Motive, peek }
import ./luck { Luck }
import ./paths { ForkId, GateId, Side }
import ./setup { Setup }

pub type Meddling =
  | move_cakes(GateId, GateId)
  | undo
  | hedge(ForkId, Side)
  | decoys(ForkId, Side)
  | sight(Sight)

pub fn any_meddling(edit rng: Rng) -> Meddling {
  (fork, side) = (rng.below(7), Side.all[rng.below(2)])
  match rng.below(4) {
    // Most of these moves start at a bare stall, so this takes back about half of the real ones.
    0 => if rng.chance(0.1) { :undo } else { :move_cakes(rng.below(8), rng.below(8)) }
    1 => :hedge(fork, side)
    2 => :decoys(fork, side)
    else => :sight(rng.below(7))
  }
}

pub fn meddle(edit festival: Festival, meddling: Meddling) {
  match meddling {
    :move_cakes(from, to) => festival.move_cakes(from, to)
    :undo => festival.undo_move()
    :hedge(fork, side) => festival.toggle_hedge(fork, side)
    :decoys(fork, side) => festival.toggle_decoys(fork, side)
    :sight(sight) => festival.set_sight(sight)
  }
}

// `due` is when they reach the place that they're bound for.
data Traveler { id: Int, hint: Hint, bound_for: Int, due: Int }

// `leader_due` is any time at which the first of the three reaches the fork.
data March { side: Side, leader_due: Int }

// The cakes that were carried off in one move, and the gate that they came from.
data Carried { cakes: List<Int>, from: Int }

// Each cake has a number. A stall's are listed in the order that it will hand them out.
type Model {
  luck: Luck,
  now: Int = 0,
  stalls: List<List<Int>>,
  moves: List<Carried> = [],
  sight: Int,
  hedged: Set<(Int, Side)> = Set(),
  marches: Map<Int, March> = Map(),
  travelers: List<Traveler> = [],
  passages: List<Passage> = [],
  arrivals: List<Arrival> = [],
}

fn Model.new(festival: Festival, setup: Setup, luck: Luck) -> Model {
  var model = Model {
    luck,
    stalls: List.filled_by(
      8,
      gate => List.filled_by(festival.cakes.stalls[gate], cake => 1000 * gate + cake),
    ),
    sight: setup.sight,
  }

  for fork in 0..7 {
    if setup.hedges[fork].left { model.hedged.add((fork, :left)) }
    if setup.hedges[fork].right { model.hedged.add((fork, :right)) }

    // A troupe that's left from an earlier run marches as if it had just been planted.
    if setup.troupes[fork] is some(troupe) {
      model.marches[fork] = March { side: troupe.side, leader_due: 70 }
    }
  }

  model
}

fn Model.meddle(edit self, meddling: Meddling) {
  match meddling {
    :move_cakes(from, to) => if from != to and not @stalls[from].is_empty() {
      cakes = replace(edit @stalls[from], [])
      @stalls[to].extend(cakes)
      @moves.push(Carried { cakes, from })
    }
    :undo => if @moves.pop() is some(latest) {
      uneaten = latest.cakes.filter(cake => @stalls.any(stall => stall.has(cake)))
      for edit stall in @stalls { stall.retain(cake => not uneaten.has(cake)) }

      @stalls[latest.from].extend(uneaten)
    }
    :hedge(fork, side) => if @hedged.has((fork, side)) {
      _ = @hedged.swap_remove((fork, side))
    } else {
      @hedged.add((fork, side))
    }
    :decoys(fork, side) => if @marches.get(fork)?.side == side {
      _ = @marches.swap_remove(fork)
    } else {
      @marches[fork] = March { side, leader_due: @now + 70 }
    }
    :sight(sight) => @sight = sight
  }
}

// How many people can be seen going this way, by the record of earlier choices.
fn Model.in_view(self, fork: Int, side: Side) -> Int {
  var seen = 0, looked_at = 0
  for passage in reverse @passages {
    if looked_at == @sight or @now - passage.at >= 180 { break }
    if passage.fork != fork { continue }
    looked_at += 1
    if passage.choice.side == side and not @hedged.has((fork, side)) { seen += 1 }
  }

  seen
}

fn Model.choose(self, fork: Int, way: Side, weight: Int, coin: Side?) -> Choice {
  (agree, disagree) = (@in_view(fork, way), @in_view(fork, opposite(way)))
  if agree + weight == disagree {
    return Choice { side: coin else panic("a decoy never ties"), motive: :coin_toss }
  }

  is_outweighed = agree > disagree + weight or disagree > agree + weight
  Choice {
    side: if agree + weight > disagree { way } else { opposite(way) },
    motive: if is_outweighed { Motive.imitation } else { Motive.hunch },
  }
}

fn opposite(side: Side) -> Side {
  if side == :left { :right } else { :left }
}

// `real` has already taken this step.
fn Model.step(edit self, real: Festival) {
  @now += 1
  gone = @travelers.size + @arrivals.size
  if real.walking.last() is some(newest) and newest.id == gone {
    @travelers.push(Traveler { id: gone, hint: hint_of(newest), bound_for: 0, due: @now + 210 })
  }

  for fork in 0..7 {
    march = @marches.get(fork) else continue
    for member in 0..3 {
      if (@now - march.leader_due - 7 * member) % 270 != 0 { continue }
      choice = @choose(fork, march.side, 7, none)
      @passages.push(Passage { walker: member, fork, choice, at: @now, is_decoy: true })
    }
  }

  for i in 0..@travelers.size {
    if @travelers[i].due == @now { @move_on(i) }
  }

  @travelers.retain(traveler => traveler.due > @now)
}

fn Model.move_on(edit self, index: Int) {
  (walker, place) = (@travelers[index].id, @travelers[index].bound_for)
  if place >= 7 {
    has_cake = not @stalls[place - 7].is_empty()
    if has_cake { _ = @stalls[place - 7].remove(0) }
    @arrivals.push(Arrival { walker, gate: place - 7, has_cake, at: @now })
    return
  }

  (way, weight) = peek(@travelers[index].hint, place)
  choice = @choose(place, way, weight, @luck.coin(walker, place))
  @passages.push(Passage { walker, fork: place, choice, at: @now })
  @travelers[index].bound_for = 2 * place + (if choice.side == :left { 1 } else { 2 })
  @travelers[index].due = @now + (if place == 0 { 390 } else { 250 })
}

fn expect_alike(festival: Festival, model: Model) {
  expect festival.passages.size == model.passages.size
  expect festival.passages.last() == model.passages.last()
  expect festival.arrivals.last() == model.arrivals.last()
  expect festival.cakes.stalls == model.stalls.map(stall => stall.size)
  expect festival.cakes.can_undo() == not model.moves.is_empty()
  expect festival.walking.size == model.travelers.size
  for i, traveler in model.travelers {
    walker = festival.walking[i]
    expect walker.id == traveler.id and walker.lane == traveler.bound_for
    expect hint_of(walker) == traveler.hint
  }
}

// The chance that the viewer meddles, each time that they might.
table Viewer | chance: F64 {
  busy       | 0.1
  patient    | 0.004
  absent     | 0.0
}

test "a whole evening goes as the model says, whatever the viewer does" (
  seed: u16,
  setup: Setup,
  viewer: Viewer,
) {
  set_time_limit(5m)
  var festival = Festival(seed, setup)
  var model = Model(festival, setup, Luck(seed))
  var rng = random.stream(seed, 1)

  // Every run is over by then, and decoys go on marching under the fireworks.
  for _ in 0..7000 {
    while rng.chance(viewer.chance) {
      meddling = any_meddling(edit rng)
      meddle(edit festival, meddling)
      model.meddle(meddling)
    }

    festival.step()
    model.step(festival)
    expect_alike(festival, model)
  }

  expect festival.passages == model.passages and festival.arrivals == model.arrivals
  expect festival.is_over() and model.arrivals.size == 200
}
