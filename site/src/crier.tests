import test_tabs { css }
import ./looking { open_without_picture, run_for }
import ./rules/setup { Setup }

// The cakes are behind the last two gates, and all but the first walker start by going left.
fn evening_at(tick: Int) -> Festival {
  var evening = Festival(136, Setup {})
  for _ in 0..tick { evening.step() }
  evening
}

test "the crier follows an evening from its first hunches to its end" {
  expect news(evening_at(280)) == "There's no herd just now. A hunch or two could start one."
  expect news(evening_at(780))
    == "27 in a row have gone left at Market Cross. The cakes are to the right."
  expect news(evening_at(9000)) == "The evening is over. 109 of 200 found a cake."
}

test "a herd isn't astray while there are cakes ahead of it" {
  var evening = evening_at(780)
  evening.move_cakes(7, 2)
  expect news(evening)
    == "27 in a row have gone left at Market Cross, and the line is following itself."
}

const hopeful = "There's no herd just now. A hunch or two could start one."
const too_few_turns = "Walkers see too few turns to form a herd."
const all_hedged = "With every corner hedged, no herd can form."

test "the crier says when walkers see too little to form a herd" with test_tabs {
  tab = open_without_picture()
  tab.type("Turns in sight", "1")
  run_for(tab, 2s)
  expect tab.texts(css(".news")) == [too_few_turns]

  tab.click("Hurry")
  run_for(tab, 18s)
  expect tab.texts(css(".news")) == ["The last of the town is on its way."]
}

test "the crier says when every corner is hedged, unless walkers also see too little"
    with test_tabs {
  tab = open_without_picture()
  tab.click("Hedges")
  for fork in names.forks {
    for side in Side.all { tab.click("Hedge the {side.name} corner of {fork}") }
  }

  run_for(tab, 1s)
  expect tab.texts(css(".news")) == [all_hedged]

  tab.type("Turns in sight", "0")
  expect tab.texts(css(".news")) == [too_few_turns]

  tab.type("Turns in sight", "4")
  tab.click("Hedge the right corner of Wren Corner")
  expect tab.texts(css(".news")) == [hopeful]
}
