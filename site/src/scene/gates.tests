test "a pile shrinks with the stock, and shows a cupcake for as long as one cake is left" {
  expect [0, 1, 5, 6, 50, 100, 200].map(stock => pile(Vec2.zero(), stock).size)
    == [0, 1, 1, 2, 10, 20, 20]
}
