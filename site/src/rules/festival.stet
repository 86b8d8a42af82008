// The festival as it stands at one moment of a run, in whole numbers. The townspeople set out one
// by one, choose a way at three forks, and come to a stall that may have cakes.
import ./cakes { Cakes }
import ./decoys { troupe_size }
import ./forks { Fork, Sight }
import ./hints { Choice, Hint }
import ./luck { Luck }
import ./paths { ForkId, GateId, Place, Side, fork_count, gate_count }
import ./record
import ./setup { Setup }

// There's a cake for everyone, if only they'd go the right way.
pub const population = cakes.supply

// Everyone walks at the same pace, so nobody overtakes.
pub table ticks_to_walk(lane: Place) -> Int {
  0     => 210
  1..=2 => 390
  else  => 250
}

// Walkers are numbered in the order that they set out. `since` is when they entered their lane.
pub type Walker {
  pub readonly id: Int,
  pub readonly lane: Place = 0,
  pub readonly since: Size,
  hint: Hint,
}

// The record of a choice, which is for the viewer. No walker reads it. For a decoy, `walker` is
// their place in the troupe.
pub data Passage { walker: Int, fork: ForkId, choice: Choice, at: Size, is_decoy: Bool = false }

pub fn Passage.lane(self) -> Place { paths.after(@fork, @choice.side) }

pub data Arrival { walker: Int, gate: GateId, has_cake: Bool, at: Size }

pub type Festival {
  pub readonly setup: Setup,
  pub readonly cakes: Cakes,
  pub readonly forks: List<Fork>,
  pub readonly now: Size = 0,
  pub readonly at_home: Size = population,
  pub readonly walking: List<Walker> = [],
  pub readonly arrivals: List<Arrival> = [],
  pub readonly passages: List<Passage> = [],
  next_departure: Int = 1,
  luck: Luck,
  // The hint that each walker left town with, by their number. Only claims can read it.
  first_hints: ProofOnly<List<Hint>> = proof_only([]),
} where forks.size == fork_count
  // PROMISE 1. Each choice is a tally of the walker's hint and the turns that they see, with a coin
  // only for ties. The sum itself is claimed on Hint.choose.
  //
  // Every choice is the tally of the chooser's own hint and the turns that are in view just then.
  claim every method { @has_chosen_fairly_since(old @passages.size) }
  // A tie is settled by a coin that's tossed for it, and not by anything that anyone knows.
  claim every pub method {
    before Fork.pass(coin: coin) { last Luck.coin returned coin }
  }
  // Each fork remembers the last six turns that were made there.
  claim every id, fork in @forks { fork.id == id }
  claim every id, fork in @forks { fork.turns == record.last_few(@passages, id, 6) }

  // PROMISE 2. Nobody can read another person's hint. package.stet and app.stet limit who may ask
  // one for a choice.

  // A hint is only ever asked for a choice that goes on the record.
  claim every pub method { Fork.pass.calls.size == @passages.size - old @passages.size }
  // Whoever leaves town picks up a fresh hint, from their own luck and where the cakes are just
  // then.
  claim every pub method {
    before Hint.overheard(cakes, luck, walker) {
      cakes == old @cakes and luck == old @luck and walker == population - old @at_home
    }
  }
  claim every pub method {
    @first_hints == old @first_hints
      or (last Hint.overheard returned hint and @first_hints == old @first_hints + [hint])
  }
  // Everyone on the road carries the hint that they left town with, whatever has happened since.
  claim @first_hints.size == population - @at_home
  claim every walker in @walking { @first_hints.get(walker.id) == walker.hint }
  claim every method { @first_hints.starts_with(old @first_hints) }

  // PROMISE 3. Cakes handed out and cakes remaining always match the supply. That sum is claimed on
  // Cakes, and Festival.step says whose stall a cake comes from.

  // The cakes that were handed out are the ones that people are holding.
  claim @cakes.handed_out == @arrivals.count(arrival => arrival.has_cake)

  // WHERE PEOPLE ARE

  // Everyone is at home, on the way or through a gate.
  claim @at_home + @walking.size + @arrivals.size == population
  // Nobody is in two places, so nobody comes through a gate twice or gets two cakes.
  claim every later in 0..@walking.size {
    every earlier in 0..later { @walking[earlier].id < @walking[later].id }
  }
  claim every later in 0..@arrivals.size {
    every earlier in 0..later { @arrivals[earlier].walker != @arrivals[later].walker }
  }
  claim every guest in @arrivals {
    0 <= guest.walker < population - @at_home
      and every walker in @walking { walker.id != guest.walker }
  }
  // Everyone goes where their own turns lead, from the first fork to a gate.
  claim every i, passage in @passages {
    passage.is_decoy or passage.fork == record.bound_for(@passages[..i], passage.walker)
  }
  claim every id in population - @at_home..population { record.bound_for(@passages, id) == 0 }
  claim every walker in @walking { walker.lane == record.bound_for(@passages, walker.id) }
  claim every guest in @arrivals { guest.gate + 7 == record.bound_for(@passages, guest.walker) }

  // HOW TIME PASSES

  // The record only grows, so what's proved of a choice or an arrival stays true.
  claim every method {
    @passages.starts_with(old @passages) and @arrivals.starts_with(old @arrivals)
  }
  // Nothing changes an evening's luck, which says when the next walker leaves home.
  claim every method { @luck == old @luck }
  claim @next_departure == @luck.leaves_at(population - @at_home)
  // A run starts on time, and nothing can make it late, so it always ends.
  claim every pub method {
    if old @is_on_time() { @is_on_time() }
  }

// The first walker leaves at tick 1 and the other 199 at most 36 apart, so the last has left by
// tick 7165. The whole walk takes 1100 more.
const closing_time = 8265

// Those at home are leaving at least every 36 ticks, and those on the road will be in by closing.
spec fn Festival.is_on_time(self) -> Bool {
  (@at_home == 0 or @now < @next_departure <= 1 + 36 * (population - @at_home))
    and every walker in @walking {
      @now - walker.since < ticks_to_walk(walker.lane) and walker.due_at_gate() <= closing_time
    }
}

// Each sum is the `ticks_to_walk` of the walker's lane, and of each lane after it. They're written
// out so that a slower walk breaks the proof, and doesn't just put off the deadline.
spec fn Walker.due_at_gate(self) -> Int {
  @since + match @lane {
    0 => 210 + 390 + 250 + 250
    1..=2 => 390 + 250 + 250
    3..=6 => 250 + 250
    else => 250
  }
}

pub proof fn every_run_ends(festival: Festival) {
  require festival.is_on_time() and festival.now >= closing_time
  claim festival.arrivals.size == 200
}

spec fn Festival.has_chosen_fairly_since(self, first: Size) -> Bool {
  every i in first..@passages.size {
    @passages[i].at == @now
      and record.is_own_tally(@passages[i], @passages[..i], @setup, @first_hints, @luck)
  }
}

// The cakes that are at a gate, on its stall or in its guests' hands.
spec fn Festival.cakes_at(self, gate: GateId) -> Int {
  @cakes.stalls[gate] + @arrivals.count(guest => guest.gate == gate and guest.has_cake)
}

// The seed decides where the bakers leave the cakes, and all of the evening's luck.
pub fn Festival.new(seed: Int, setup: Setup) -> Festival {
  claim result.at_home == 200 and result.cakes.remaining() == 200
  claim result.setup == setup.at_start() and result.luck == Luck(seed)
  claim result.now == 0 and result.passages == [] and not result.cakes.can_undo()
  claim result.cakes.stalls.count(stock => stock > 0) == 2
  claim result.is_on_time()

  luck = Luck(seed)
  (one, another) = luck.stocked_gates()
  Festival {
    setup: setup.at_start(),
    cakes: Cakes(one, another),
    forks: List.filled_by(fork_count, id => Fork(id)),
    luck,
  }
}

// Runs of an evening begin alike if they have the same sight, hedges and decoys, whenever those
// decoys were planted.
pub proof fn runs_begin_alike(seed: Int, one: Setup, other: Setup) {
  require one.sight == other.sight and one.hedges == other.hedges
  require every fork in 0..fork_count { one.troupes[fork]?.side == other.troupes[fork]?.side }
  claim Festival(seed, one) == Festival(seed, other)
}

pub fn Festival.is_over(self) -> Bool { @arrivals.size == population }

// When the last guest arrived, once everyone has.
pub fn Festival.ended_at(self) -> Size? {
  if @is_over() { @arrivals.last()?.at } else { none }
}

// Whether the last guest arrived on this very tick.
pub fn Festival.has_just_ended(self) -> Bool { @ended_at() == @now }

// These five are all that the viewer can do to a run. None of them touches a walker.
pub fn Festival.move_cakes(edit self, from: GateId, to: GateId) {
  claim identical(self, Festival { ..old self, cakes: @cakes })

  @cakes.move(from, to)
}

pub fn Festival.undo_move(edit self) {
  claim identical(self, Festival { ..old self, cakes: @cakes })
  claim if not old @cakes.can_undo() { identical(self, old self) }

  @cakes.undo_move()
}

pub fn Festival.toggle_hedge(edit self, fork: ForkId, side: Side) {
  claim identical(self, Festival { ..old self, setup: @setup })

  @setup.hedges[fork].toggle(side)
}

pub fn Festival.toggle_decoys(edit self, fork: ForkId, side: Side) {
  claim identical(self, Festival { ..old self, setup: @setup })

  @setup.toggle_decoys(fork, side, @now)
}

pub fn Festival.set_sight(edit self, sight: Sight) {
  claim identical(self, Festival { ..old self, setup: @setup })

  @setup.sight = sight
}

// Moves the run on by one tick.
pub fn Festival.step(edit self) {
  spec earlier = old @arrivals.size
  claim @now == old @now + 1 and @setup == old @setup and @cakes.moves == old @cakes.moves
  claim never uses Hint.choose except [Fork.pass]
  claim terminates
  claim never panics except [run_out_of_ticks]

  // The next walker leaves home just when their luck says.
  spec is_due = old (@at_home > 0 and @now + 1 == @luck.leaves_at(population - @at_home))
  claim if old @is_on_time() {
    @at_home == old @at_home - (if is_due { 1 } else { 0 })
  }

  // Nobody waits at the end of a lane.
  claim every walker in @walking { @now - walker.since < ticks_to_walk(walker.lane) }

  // A cake only leaves a stall with a guest at that gate, and only a bare stall turns anyone away.
  claim every gate in 0..gate_count { @cakes_at(gate) == old @cakes_at(gate) }
  claim every guest in @arrivals[earlier..] { guest.has_cake or @cakes.stalls[guest.gate] == 0 }

  @now = Size.of(@now + 1) else run_out_of_ticks()
  if @at_home > 0 and @now >= @next_departure { @set_out() }

  for fork in 0..fork_count { @march_decoys(fork) }

  var index = 0
  while index < @walking.size {
    invariant 0 <= index <= @walking.size
    invariant every i in 0..index { @now - @walking[i].since < ticks_to_walk(@walking[i].lane) }
    invariant every gate in 0..gate_count { @cakes_at(gate) == old @cakes_at(gate) }
    invariant if old @is_on_time() {
      every walker in @walking {
        @now - walker.since <= ticks_to_walk(walker.lane) and walker.due_at_gate() <= closing_time
      }
    }

    decreases @walking.size - index

    (lane, since) = (@walking[index].lane, @walking[index].since)
    if @now - since < ticks_to_walk(lane) {
      index += 1
    } else if paths.gate_at(lane) is some(gate) {
      @arrive(index, gate)
    } else {
      @turn(index, lane)
      index += 1
    }
  }
}

fn run_out_of_ticks() -> never { panic("no evening lasts for millions of years") }

fn Festival.set_out(edit self) {
  require @at_home > 0

  id = population - @at_home
  hint = Hint.overheard(@cakes, @luck, id)
  @first_hints = proof_only(@first_hints + [hint])
  @walking.push(Walker { id, since: @now, hint })
  @at_home -= 1
  @next_departure += @luck.wait_after(id)
}

fn Festival.turn(edit self, index: Int, fork: ForkId) {
  proved require 0 <= index < @walking.size and @walking[index].lane == fork

  proof record.six_turns_are_enough(@forks[fork], @passages, @now, @setup)

  edit walker = @walking[index]
  choice = choose(edit @forks[fork], walker.hint, @now, @setup, @luck.coin(walker.id, fork))
  walker.lane = paths.after(fork, choice.side)
  walker.since = @now
  @passages.push(Passage { walker: walker.id, fork, choice, at: @now })
}

fn Festival.march_decoys(edit self, fork: ForkId) {
  troupe = @setup.troupes[fork] else return
  for member in 0..troupe_size {
    if troupe.ticks_until_turn(member, @now) != 0 { continue }

    // A decoy's tally is never a tie, so it doesn't matter whose coin this is.
    coin = @luck.coin(member, fork)
    choice = choose(edit @forks[fork], Hint.planted(troupe.side), @now, @setup, coin)
    @passages.push(Passage { walker: member, fork, choice, at: @now, is_decoy: true })
  }
}

// Every choice is made here, by townspeople and decoys alike. No other hint is within its reach.
fn choose(edit fork: Fork, hint: Hint, now: Size, setup: Setup, coin: Side) -> Choice {
  claim result == hint.choose(fork.id, old fork.seen(now, setup.sight, setup.hedges[fork.id]), coin)

  fork.pass(hint, now, setup.sight, setup.hedges[fork.id], coin)
}

fn Festival.arrive(edit self, index: Int, gate: GateId) {
  proved require 0 <= index < @walking.size and @walking[index].lane == paths.place_of(gate)
  claim every other in 0..gate_count { @cakes_at(other) == old @cakes_at(other) }

  walker = @walking.remove(index)
  has_cake = @cakes.hand_out(gate)
  @arrivals.push(Arrival { walker: walker.id, gate, has_cake, at: @now })
}
