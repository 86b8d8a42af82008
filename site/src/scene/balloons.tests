import ../rules/festival { Festival }
import ../rules/luck { opening_seed }
import ../rules/setup { Setup }
import ./crowd
import ./guests
import ./townsfolk { Looks }

test "just the swayed carry a balloon, on the road and at the stalls" {
  var festival = Festival(opening_seed, Setup {})
  while festival.arrivals.size < 20 { festival.step() }
  (swayed, now) = (Set.of([0, 7, 19, 20, 33]), F32(festival.now))
  drawn = crowd.actors(festival, swayed, now) + guests.actors(festival, swayed, now)
  expect drawn.count(actor => actor.subject == :balloon) == 5

  for id in swayed {
    carrier = drawn.first_where(
      actor => actor.subject is :person(person) and person.looks == Looks.of(id)
    ) else panic("everyone who has left home is drawn")
    expect drawn.any(actor => actor.subject == :balloon and actor.at == carrier.at)
  }
}
