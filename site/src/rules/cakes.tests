test "a stall hands out its hundred cakes, and then no more" {
  var cakes = Cakes(2, 5)
  for _ in 0..100 { expect cakes.hand_out(2) }

  expect not cakes.hand_out(2) and not cakes.hand_out(0)
  expect cakes.stalls == [0, 0, 0, 0, 0, 100, 0, 0]
  expect (cakes.handed_out, cakes.remaining()) == (100, 100)
}

test "moved cakes join any that are already there" {
  var cakes = Cakes(2, 5)
  cakes.move(2, 2)
  expect cakes.stalls == [0, 0, 100, 0, 0, 100, 0, 0]
  cakes.move(2, 7)
  expect cakes.stalls == [0, 0, 0, 0, 0, 100, 0, 100]
  cakes.move(7, 5)
  expect cakes.stalls == [0, 0, 0, 0, 0, 200, 0, 0]
}

test "the better side of a fork is the one with more cakes beyond it" {
  var cakes = Cakes(2, 5)
  expect List.filled_by(7, fork => cakes.better_side(fork))
    == [none, :right, :left, none, :left, :right, none]

  _ = cakes.hand_out(2)
  expect cakes.better_side(0) == :right
}
