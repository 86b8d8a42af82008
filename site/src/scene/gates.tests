test "a pile shrinks with the stock, and shows a cupcake for as long as one cake is left" {
  expect [0, 1, 5, 6, 50, 100, 200].map(stock => pile(Vec2.zero(), stock).size)
    == [0, 1, 1, 2, 10, 20, 20]
}

test "cakes can be dropped anywhere behind a gate, but not in the meadow or the woods" {
  expect [-75.0, -58.0, -56.0, -1.0, 1.0, 75.0].map(x => gate_under(vec2(F32(x), 20)))
    == [0, 0, 1, 3, 4, 7]
  expect gate_under(vec2(0, 50)) is none and gate_under(vec2(77, 20)) is none
}
