// The chart of every turn at one fork, as SVG paths. Each turn is a stroke from the middle line,
// upward for left and downward for right.
import ./rules/festival { Passage, population }

pub table Ink | label: Str {
  hunch       | "hunch"
  imitation   | "imitation"
  coin_toss   | "coin toss"
  decoy       | "decoy"
}

pub fn ink_of(passage: Passage) -> Ink {
  if passage.is_decoy { return :decoy }
  match passage.choice.motive {
    :hunch => :hunch
    :imitation => :imitation
    :coin_toss => :coin_toss
  }
}

// One column of the chart, with the turn that each run made at that moment.
pub data Column { current: Passage?, earlier: Passage? }

// Both lists are in the order that their turns were made.
pub fn line_up(current: [Passage], earlier: [Passage]) -> List<Column> {
  var columns = List<Column>(), i = 0, j = 0
  while i < current.size or j < earlier.size {
    column = Column {
      current: if stands_alone(earlier[j..], current[i..]) { none } else { current[i] },
      earlier: if stands_alone(current[i..], earlier[j..]) { none } else { earlier[j] },
    }

    if column.current is not none { i += 1 }
    if column.earlier is not none { j += 1 }
    columns.push(column)
  }

  columns
}

// Whether the first of these turns takes a column to itself, ahead of the other run's.
fn stands_alone(turns: [Passage], others: [Passage]) -> Bool {
  turn = turns.first() else return false
  other = others.first() else return true
  if turn.at != other.at { return turn.at < other.at }

  // A decoy and a townsperson may turn at once, and then the townspeople are the ones to line up.
  turn.is_decoy and not other.is_decoy and turns.get(1)?.at == turn.at
}

// The chart starts out zoomed in, since the first few turns matter most.
pub fn width(columns: Size) -> Int { max(columns + 4, population / 4) }

pub fn strokes(turns: [Passage?], ink: Ink) -> Text {
  var path = ""
  for i, column in turns {
    turn = column else continue
    if ink_of(turn) == ink { path.add("M{i}.5 0v{turn.choice.side.sign}") }
  }

  path
}
