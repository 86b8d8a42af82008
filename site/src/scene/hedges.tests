test "a hedge grows on the corner that's hedged and no other, and dies back when it's cut" {
  (fork, side) = (each(0..7), each(Side.all))
  var setup = Setup {}, growth = Growth()
  setup.hedges[fork].toggle(side)
  growth.follow(setup, 1)
  outward = growth.actors().map(bush => (bush.at.x - map.position(fork).x) * F32(side.sign))
  expect outward.size == 7 and outward.all(distance => 0 < distance < 20)

  growth.follow(Setup {}, 1)
  expect growth.actors().is_empty()
}
