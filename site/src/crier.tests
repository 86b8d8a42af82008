import ./rules/setup { Setup }

// The cakes are behind the last two gates, and all but the first walker start by going left.
fn evening_at(tick: Int) -> Festival {
  var evening = Festival(136, Setup {})
  for _ in 0..tick { evening.step() }
  evening
}

test "the crier follows an evening from its first hunches to its end" {
  expect news(evening_at(280)) == "There's no herd just now. A hunch or two could start one."
  expect news(evening_at(780))
    == "27 in a row have gone left at Market Cross. The cakes are to the right."
  expect news(evening_at(9000)) == "The evening is over. 109 of 200 found a cake."
}

test "a herd isn't astray while there are cakes ahead of it" {
  var evening = evening_at(780)
  evening.move_cakes(7, 2)
  expect news(evening)
    == "27 in a row have gone left at Market Cross, and the line is following itself."
}
