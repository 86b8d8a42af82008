import ../rules/setup { Setup }

test "a signpost's arrows are the turns that a walker would see" (seed: u8, setup: Setup) {
  var evening = Festival(seed, setup)
  for _ in 0..1200 { evening.step() }
  for fork in 0..fork_count {
    seen = evening.forks[fork].seen(evening.now, setup.sight, setup.hedges[fork])
    expect marks(evening, fork).size == setup.sight
    expect marks(evening, fork).filter(mark => mark is :turn(_))
      == seen.map(side => Mark.turn(side))
  }
}
