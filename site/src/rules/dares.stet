// Things for the viewer to try to bring about. Each is judged on a whole run.
import ./festival { Festival }
import ./paths { gate_count }

pub table Dare | title: Str           | goal: Str {
  feast        | "The feast"          | "Get a cake to at least 195 people."
  goose_chase  | "The goose chase"    | "Let nobody at all find a cake."
  grand_tour   | "The grand tour"     | "Bring at least 15 people through every gate."
  own_minds    | "Minds of their own" | "Feed 100 people while most choices are hunches."
}

pub fn Dare.is_met(self, festival: Festival) -> Bool {
  spec guests = festival.arrivals
  spec with_cake = guests.count(guest => guest.has_cake)
  spec choices = festival.passages.filter(passage => not passage.is_decoy)
  spec hunches = choices.count(passage => passage.choice.motive == :hunch)
  claim result
    == (guests.size == 200 and match self {
      :feast => with_cake >= 195
      :goose_chase => every guest in guests { not guest.has_cake }
      :grand_tour => every gate in 0..8 { guests.count(guest => guest.gate == gate) >= 15 }
      :own_minds => with_cake >= 100 and hunches > choices.size - hunches
    })

  if not festival.is_over() { return false }

  fed = festival.cakes.handed_out
  match self {
    :feast => fed >= 195
    :goose_chase => fed == 0
    :grand_tour => fewest_guests(festival) >= 15
    :own_minds => fed >= 100 and is_mostly_hunches(festival)
  }
}

fn fewest_guests(festival: Festival) -> Int {
  claim every gate in 0..8 {
    result <= festival.arrivals.count(guest => guest.gate == gate)
  }

  claim any gate in 0..8 {
    result == festival.arrivals.count(guest => guest.gate == gate)
  }

  guests = List.filled_by(gate_count, gate => festival.arrivals.count(guest => guest.gate == gate))
  guests.min() else panic("there are gates")
}

fn is_mostly_hunches(festival: Festival) -> Bool {
  choices = festival.passages.filter(passage => not passage.is_decoy)
  choices.count(passage => passage.choice.motive == :hunch) * 2 > choices.size
}
