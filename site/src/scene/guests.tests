import ../rules/luck { opening_seed }
import ../rules/setup { Setup }

test "a lawn's guests have a spot each, all on their own lawn and off the lane" {
  guest = Arrival { walker: 0, gate: 2, has_cake: true, at: 0 }
  spots = List.filled_by(24, i => spot(guest, i) - gates.stall_position(2))
  for i, at in spots {
    expect map.lane_radius < at.x.abs() < map.gate_spacing / 2 and 0 < at.y < 16
    expect spots[..i].all(other => (other - at).length() > 1.5)
  }
}

test "a cake is drawn for each guest who was handed one, and for nobody else" {
  var festival = Festival(opening_seed, Setup { sight: 0 })
  while festival.arrivals.size < 24 { festival.step() }
  drawn = actors(festival, Set(), F32(festival.now))
  expect drawn.count(figure => figure.subject is :person(_)) == 24
  expect drawn.count(figure => figure.subject is :cupcake(_)) == festival.cakes.handed_out
  expect 0 < festival.cakes.handed_out < 24
}

test "only a guest who got no cake is glum, and has a rain cloud" {
  has_cake = each(true, false)
  var drawn = List<Actor>()
  add_guest(edit drawn, Arrival { walker: 0, gate: 2, has_cake, at: 0 }, false, Vec2.zero(), 1, 100)
  expect drawn.any(figure => figure.subject is :rain_cloud) != has_cake
  expect drawn.any(figure => figure.subject is :person(person) and person.mood == :glum) != has_cake
}
