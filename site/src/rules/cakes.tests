test "a stall hands out its hundred cakes, and then no more" {
  var cakes = Cakes(2, 5)
  for _ in 0..100 { expect cakes.hand_out(2) }

  expect not cakes.hand_out(2) and not cakes.hand_out(0)
  expect cakes.stalls == [0, 0, 0, 0, 0, 100, 0, 0]
  expect (cakes.handed_out, cakes.remaining()) == (100, 100)
}

test "moved cakes join any that are already there" {
  var cakes = Cakes(2, 5)
  cakes.move(2, 2)
  expect cakes.stalls == [0, 0, 100, 0, 0, 100, 0, 0]
  cakes.move(2, 7)
  expect cakes.stalls == [0, 0, 0, 0, 0, 100, 0, 100]
  cakes.move(7, 5)
  expect cakes.stalls == [0, 0, 0, 0, 0, 200, 0, 0]
}

test "moves are taken back one at a time, and joined piles part again" {
  var cakes = Cakes(2, 5)
  cakes.move(2, 5)
  cakes.move(5, 0)
  cakes.undo_move()
  expect cakes.stalls == [0, 0, 0, 0, 0, 200, 0, 0]
  for _ in 0..2 {
    cakes.undo_move()
    expect cakes == Cakes(2, 5) and not cakes.can_undo()
  }
}

test "there's nothing to take back if no cake changed stalls" {
  var cakes = Cakes(2, 5)
  cakes.move(2, 2)
  cakes.move(0, 5)
  expect not cakes.can_undo()
}

test "a joined pile loses its stall's own cakes first, and none comes back once it's handed out" {
  (guests, own, brought) = each((0, 99, 28), (10, 89, 28), (99, 0, 28), (100, 0, 27), (127, 0, 0))
  var cakes = Cakes(6, 7)
  for _ in 0..72 { expect cakes.hand_out(6) }

  expect cakes.hand_out(7)
  cakes.move(6, 7)
  for _ in 0..guests { expect cakes.hand_out(7) }

  expect cakes.can_undo()
  cakes.undo_move()
  expect cakes.stalls == [0, 0, 0, 0, 0, 0, brought, own] and not cakes.can_undo()
  expect cakes.handed_out == 73 + guests
}

test "the better side of a fork is the one with more cakes beyond it" {
  var cakes = Cakes(2, 5)
  expect List.filled_by(7, fork => cakes.better_side(fork))
    == [none, :right, :left, none, :left, :right, none]

  _ = cakes.hand_out(2)
  expect cakes.better_side(0) == :right
}
