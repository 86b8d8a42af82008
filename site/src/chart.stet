// The chart of every turn at one fork, as SVG paths. Each turn is a stroke from the middle line,
// upward for left and downward for right.
import ./rules/festival { Passage, population }

pub table Ink | label: Str {
  hunch       | "hunch"
  imitation   | "imitation"
  coin_toss   | "coin toss"
  decoy       | "decoy"
}

pub fn ink_of(passage: Passage) -> Ink {
  if passage.is_decoy { return :decoy }
  match passage.choice.motive {
    :hunch => :hunch
    :imitation => :imitation
    :coin_toss => :coin_toss
  }
}

// The chart starts out zoomed in, since the first few turns matter most.
pub fn width(turns: [Passage]) -> Int { max(turns.size + 4, population / 4) }

pub fn strokes(turns: [Passage], ink: Ink) -> Text {
  var path = ""
  for i, turn in turns {
    if ink_of(turn) == ink { path.add("M{i}.5 0v{turn.choice.side.sign}") }
  }

  path
}
