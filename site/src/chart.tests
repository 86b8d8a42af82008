import ./rules/festival { whole_run }
import ./rules/hints { Choice, Motive }
import ./rules/paths { ForkId, Side }
import ./rules/setup { Setup }

fn turn(side: Side, motive: Motive, is_decoy: Bool = false) -> Passage {
  Passage { walker: 0, fork: 0, choice: Choice { side, motive }, at: 0, is_decoy }
}

test "each turn is one stroke, in its own ink, and left is up" {
  turns: List<Passage?> = [
    turn(:left, :hunch),
    turn(:right, :coin_toss),
    turn(:left, :imitation),
    turn(:right, :hunch, is_decoy: true),
    turn(:right, :hunch),
  ]
  expect Ink.all.map(ink => strokes(turns, ink))
    == ["M0.5 0v-1M4.5 0v1", "M2.5 0v-1", "M1.5 0v1", "M3.5 0v1"]
}

fn person(at: Size) -> Passage { Passage { ..turn(:left, :hunch), at } }

fn decoy(at: Size) -> Passage { Passage { ..person(at), is_decoy: true } }

test "turns made at the same moment share a column, and any other leaves a gap in the other strip" {
  columns =
    line_up([person(1), decoy(3), person(3), decoy(4)], [decoy(2), person(3), person(4), person(5)])
  expect columns.map(column => column.current)
    == [person(1), none, decoy(3), person(3), decoy(4), none]
  expect columns.map(column => column.earlier)
    == [none, decoy(2), none, person(3), person(4), person(5)]
  expect strokes(columns.map(column => column.earlier), :hunch) == "M3.5 0v-1M4.5 0v-1M5.5 0v-1"
}

test "any two runs are charted in full, in order of time, and in line" (
  seed: u16,
  setups: (Setup, Setup),
  fork: ForkId,
  now: u16,
) {
  set_time_limit(5m)
  current = whole_run(seed, setups.0).passages.filter(made => made.fork == fork and made.at <= now)
  earlier = whole_run(seed, setups.1).passages.filter(made => made.fork == fork)
  columns = line_up(current, earlier)
  expect columns.filter_map(column => column.current) == current
  expect columns.filter_map(column => column.earlier) == earlier

  times = columns.flat_map(column => [column.current, column.earlier]).filter_map(made => made?.at)
  expect times == times.sorted()
  pairs = columns.filter(column => column.current is not none and column.earlier is not none)
  expect pairs.all(pair => pair.current?.at == pair.earlier?.at)
  for made in current {
    at_once = earlier.filter(other => other.at == made.at)
    if not at_once.is_empty() { expect pairs.any(pair => pair.current?.at == made.at) }
    if at_once.first_where(other => other.is_decoy == made.is_decoy) is some(like) {
      expect pairs.has(Column { current: made, earlier: like })
    }
  }
}
