import ./rules/hints { Choice, Motive }
import ./rules/paths { Side }

fn turn(side: Side, motive: Motive, is_decoy: Bool = false) -> Passage {
  Passage { walker: 0, fork: 0, choice: Choice { side, motive }, at: 0, is_decoy }
}

test "each turn is one stroke, in its own ink, and left is up" {
  turns = [
    turn(:left, :hunch),
    turn(:right, :coin_toss),
    turn(:left, :imitation),
    turn(:right, :hunch, is_decoy: true),
    turn(:right, :hunch),
  ]
  expect Ink.all.map(ink => strokes(turns, ink))
    == ["M0.5 0v-1M4.5 0v1", "M2.5 0v-1", "M1.5 0v1", "M3.5 0v1"]
}
