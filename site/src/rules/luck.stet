// An evening's luck. Each piece is worked out afresh from the seed, whose it is and what it's for.
// So it can't depend on what has been drawn before it, or on anything that the viewer has done.
import random { Rng }
import ./paths { ForkId, GateId, Side, fork_count, gate_count }

// On this evening the cakes are on the far right, and the first few walkers happen to go left.
pub const opening_seed = 781_327

pub type Luck { seed: Int }

pub fn Luck.new(seed: Int) -> Luck { Luck { seed } }

// The two gates where the bakers leave the cakes.
pub fn Luck.stocked_gates(self) -> (GateId, GateId) {
  var rng = random.new(@seed)
  one = rng.below(gate_count)
  (one, (one + 1 + rng.below(gate_count - 1)) % gate_count)
}

type Purpose = wait | hint | coin

// No two purposes share a generator, so a coin or a wait says nothing about a hint.
fn Luck.generator(self, purpose: Purpose, walker: Size, fork: ForkId = 0) -> Rng {
  random.stream(@seed, (Int(walker) * fork_count + fork) * Purpose.all.size + Int(purpose))
}

fn toss(edit rng: Rng) -> Side {
  if rng.below(2) == 0 { :left } else { :right }
}

// How many ticks after this walker the next one leaves home.
pub fn Luck.wait_after(self, walker: Size) -> Int {
  claim 12 <= result <= 36

  var rng = @generator(:wait, walker)
  rng.between(12, 36)
}

// The tick when a walker leaves home.
pub spec fn Luck.leaves_at(self, walker: Size) -> Int {
  if walker == 0 { 1 } else { @leaves_at(walker - 1) + @wait_after(walker - 1) }
}

// How a walker's coin lands at a fork, if they need it.
pub fn Luck.coin(self, walker: Size, fork: ForkId) -> Side {
  var rng = @generator(:coin, walker, fork)
  toss(edit rng)
}

// A ticket is a number below 100. The lower it is, the likelier that the hint is right at this
// fork. `guess` stands in for the better side if there isn't one.
pub data ForkDraw { ticket: Int, guess: Side }

// All that chance puts into a hint. The ticket picks its source.
pub data HintDraw { ticket: Int, forks: List<ForkDraw> } where forks.size == fork_count

pub fn Luck.hint_draw(self, walker: Size) -> HintDraw {
  var rng = @generator(:hint, walker), forks = List<ForkDraw>()
  for _ in 0..fork_count {
    forks.push(ForkDraw { ticket: rng.below(100), guess: toss(edit rng) })
  }

  HintDraw { ticket: rng.below(100), forks }
}
