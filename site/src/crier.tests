import test_tabs
import ./helpers/browsing { open_page, run_for }
import ./rules/festival { first_evening_at }
import ./rules/forks { Hedges, allows_imitation }
import ./rules/luck { opening_seed }
import ./rules/setup { Setup }

// The cakes are behind the last two gates, and all but the first walker start by going left.
test "the crier follows an evening from its first hunches to its end" {
  expect news(first_evening_at(280)) == "There's no herd just now. A hunch or two could start one."
  expect news(first_evening_at(780))
    == "23 in a row have gone left at Market Cross. The cakes are to the right."
  expect news(first_evening_at(9000)) == "The evening is over. 104 of 200 found a cake."
}

test "a herd isn't astray while there are cakes ahead of it" {
  var festival = first_evening_at(780)
  festival.move_cakes(7, 2)
  expect news(festival)
    == "23 in a row have gone left at Market Cross, and the line is following itself."
}

const hopeful = "There's no herd just now. A hunch or two could start one."
const too_few_turns = "Walkers see too few turns to form a herd."
const all_hedged = "With every corner hedged, no herd can form."

test "the crier says when walkers see too little to form a herd" with test_tabs {
  tab = open_page()
  tab.type("Turns in sight", "1")
  run_for(tab, 2s)
  expect browsing.news(tab) == too_few_turns

  tab.click("Hurry")
  run_for(tab, 18s)
  expect browsing.news(tab) == "The last of the town is on its way."
}

test "the crier says when every corner is hedged, unless walkers also see too little"
    with test_tabs {
  tab = open_page()
  tab.click("Hedges")
  for fork in names.forks {
    for side in Side.all { tab.click("Hedge the {side.name} corner of {fork}") }
  }

  run_for(tab, 1s)
  expect browsing.news(tab) == all_hedged

  tab.type("Turns in sight", "0")
  expect browsing.news(tab) == too_few_turns

  tab.type("Turns in sight", "4")
  tab.click("Hedge the right corner of Wren Corner")
  expect browsing.news(tab) == hopeful
}

test "with any sight and any hedges, the crier promises a herd just when someone could imitate" {
  sight = each(0..=6)
  hedgings = List.filled_by(4, k => Hedges { left: k % 2 == 1, right: k >= 2 })
  allows = hedgings.map(hedges => allows_imitation(sight, hedges))
  for corners in 0..1 << 14 {
    var setup = Setup { sight }, could_imitate = false
    for fork in 0..7 {
      hedging = (corners >> (2 * fork)) & 3
      setup.hedges[fork] = hedgings[hedging]
      if allows[hedging] { could_imitate = true }
    }

    said = news(Festival(opening_seed, setup))
    expect (said == hopeful) == could_imitate

    // He only blames the hedges if taking them away would help.
    if not could_imitate {
      expect said == (if allows[0] { all_hedged } else { too_few_turns })
    }
  }
}

test "the crier's other news comes first, even when no new herd can form" {
  is_hedged = each(false, true)
  (sight, tick, ending) = each(
    (4, 780, "The cakes are to the right."),
    (4, 5200, "the line is following itself."),
    (0, 5200, "The last of the town is on its way."),
    (4, 9000, "found a cake."),
  )
  var festival = first_evening_at(tick, setup: Setup { sight })
  festival.set_sight(4)
  if is_hedged {
    for fork in 0..7 {
      for side in Side.all { festival.toggle_hedge(fork, side) }
    }
  } else {
    festival.set_sight(0)
  }

  expect news(festival).ends_with(ending)
}
