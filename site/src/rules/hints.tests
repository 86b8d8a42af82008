fn hint_for(side: Side, weight: Weight) -> Hint { Hint { ways: List.filled(7, side), weight } }

test "a hint wins against a smaller lean, ties with an equal one and loses to a larger one" {
  hint = hint_for(:right, 2)
  expect hint.choose(0, [:left, :right, :left], :left) == Choice { side: :right, motive: :hunch }
  expect hint.choose(0, [:left, :left], :left) == Choice { side: :left, motive: :coin_toss }
  expect hint.choose(0, [:left, :left], :right) == Choice { side: :right, motive: :coin_toss }
  expect hint.choose(0, [:left, :left, :left], :right) == Choice { side: :left, motive: :imitation }
}

test "agreeing with a crowd that would have won anyway is imitation" {
  expect hint_for(:left, 2).choose(0, [:left, :left], :right).motive == :hunch
  expect hint_for(:left, 2).choose(0, [:left, :left, :left], :right).motive == :imitation
}

test "hints are imperfect, and weightier ones are right more often" {
  var rng = random.new(1)
  hints = List.filled_by(200_000, _ => Hint.overheard(Cakes(5, 5), edit rng))
  for source in Source.all {
    alike = hints.filter(hint => hint.weight == source.weight)
    expect (alike.size / 2000 - source.share).abs() <= 1
    for (fork, better) in [(0, Side.right), (2, Side.left), (5, Side.right)] {
      percent = alike.count(hint => hint.ways[fork] == better) * 100 / alike.size
      expect 50 < percent < 100 and (percent - source.percent_right).abs() <= 2
    }
  }

  // There are no cakes either way at fork 1.
  expect 99_000 < hints.count(hint => hint.ways[1] == :left) < 101_000
}
