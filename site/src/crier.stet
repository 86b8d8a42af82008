// The town crier, who says in a sentence what the crowd is up to.
import ./names
import ./rules/festival { Festival, population }
import ./rules/forks { ticks_in_view }
import ./rules/paths { ForkId, Side, fork_count }
import ./rules/runs { Run }

// This many townspeople in a row are a herd.
const herd_size = 6

data Herd { fork: ForkId, side: Side, size: Int }

// The unbroken line of townspeople that's turning the same way at a fork, if there's one now.
fn herd_at(festival: Festival, fork: ForkId) -> Herd? {
  turns = festival.passages.filter(passage => passage.fork == fork and not passage.is_decoy)
  latest = try turns.last()
  side = latest.choice.side
  size = turns.size - 1 - (turns.find_last_where(turn => turn.choice.side != side) else -1)
  is_current = festival.now - latest.at < ticks_in_view
  if not is_current or size < herd_size { return none }

  // People who all happen to have the same hunch aren't a herd.
  is_copying = turns[turns.size - herd_size..].any(turn => turn.choice.motive == :imitation)
  if is_copying { Herd { fork, side, size } } else { none }
}

fn Herd.is_astray(self, festival: Festival) -> Bool {
  festival.cakes.beyond(@fork) > 0 and festival.cakes.beyond(paths.after(@fork, @side)) == 0
}

fn Herd.description(self) -> Text {
  "{@size} in a row have gone {@side.name} at {names.forks[@fork]}"
}

fn closing_words(fed: Int, earlier: Run?) -> Text {
  words = "The evening is over. {fed} of {population} found a cake."
  run = earlier else return words
  "{words} That's {difference(fed - run.fed())} in run {run.id.number}."
}

fn difference(more: Int) -> Text {
  if more == 0 { return "the same as" }
  if more > 0 { "{more} more than" } else { "{-more} fewer than" }
}

// `earlier` is the run that this one is set beside.
pub fn news(festival: Festival, earlier: Run? = none) -> Text {
  if festival.is_over() { return closing_words(festival.cakes.handed_out, earlier) }

  herds = List.filled_by(fork_count, fork => fork).filter_map(fork => herd_at(festival, fork))
  if herds.first_where(herd => herd.is_astray(festival)) is some(herd) {
    return "{herd.description()}. The cakes are to the {herd.side.other().name}."
  }

  if herds.first() is some(herd) {
    return "{herd.description()}, and the line is following itself."
  }

  if festival.at_home == 0 { return "The last of the town is on its way." }

  // It takes two turns in view to outweigh even the faintest hint.
  if festival.setup.sight < 2 { return "Walkers see too few turns to form a herd." }
  if festival.setup.hedges.all(hedges => hedges.left and hedges.right) {
    return "With every corner hedged, no herd can form."
  }

  "There's no herd just now. A hunch or two could start one."
}
