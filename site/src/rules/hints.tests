pub fn hint_for(side: Side, weight: Weight) -> Hint { Hint { ways: List.filled(7, side), weight } }

test "a hint wins against a smaller lean, ties with an equal one and loses to a larger one" {
  hint = hint_for(:right, 2)
  expect hint.choose(0, [:left, :right, :left], :left) == Choice { side: :right, motive: :hunch }
  expect hint.choose(0, [:left, :left], :left) == Choice { side: :left, motive: :coin_toss }
  expect hint.choose(0, [:left, :left], :right) == Choice { side: :right, motive: :coin_toss }
  expect hint.choose(0, [:left, :left, :left], :right) == Choice { side: :left, motive: :imitation }
}

test "agreeing with a crowd that would have won anyway is imitation" {
  expect hint_for(:left, 2).choose(0, [:left, :left], :right).motive == :hunch
  expect hint_for(:left, 2).choose(0, [:left, :left, :left], :right).motive == :imitation
}

// Other files' tests read a hint's way and weight through this, as the program itself can't.
pub fn peek(hint: Hint, fork: ForkId) -> (Side, Int) { (hint.ways[fork], hint.weight) }

// README.md's figures: what a hint counts for, how many in 100 are like it, and how many in 100 of
// those are right.
const promised = [(1, 48, 58), (2, 31, 65), (3, 16, 72), (4, 4, 79), (5, 1, 86)]

// Whether the hits are within four standard errors of this percentage.
pub fn is_about(percent: Int, hits: Int, tries: Int) -> Bool {
  (100 * hits - percent * tries).pow(2) <= 16 * tries * percent * (100 - percent) and tries > 0
}

test "the sources of hints are the ones that README.md lists" {
  expect Source.all.map(source => (Int(source.weight), source.share, source.percent_right))
    == promised
}

test "hints are as common as promised, and right from 58% to 86% of the time" {
  hints = List.filled_by(200_000, walker => Hint.overheard(Cakes(5, 5), Luck(1), walker))
  for (weight, share, percent_right) in promised {
    alike = hints.filter(hint => hint.weight == weight)
    expect is_about(share, alike.size, hints.size)
    for (fork, better) in [(0, Side.right), (2, Side.left), (5, Side.right)] {
      right = alike.count(hint => hint.ways[fork] == better)
      expect is_about(percent_right, right, alike.size)
      expect (right * 100 / alike.size - percent_right).abs() <= 2
    }
  }

  // There are no cakes either way at fork 1.
  expect 99_000 < hints.count(hint => hint.ways[1] == :left) < 101_000
}

test "one more cake on a side is enough for hints to point there, and equal sides get even odds" {
  var cakes = Cakes(2, 5)
  even = List.filled_by(20_000, walker => Hint.overheard(cakes, Luck(2), walker))
  expect is_about(50, even.count(hint => hint.ways[0] == :left), even.size)

  _ = cakes.hand_out(5)
  faint = List
    .filled_by(20_000, walker => Hint.overheard(cakes, Luck(3), walker))
    .filter(hint => hint.weight == 1)
  expect is_about(58, faint.count(hint => hint.ways[0] == :left), faint.size)
}
