import test_tabs { css, wait }
import ./helpers/browsing {
  as_baked, festival_after, finish_run, heading, news, open_page, read_logbook, run_for, stocked,
}
import ./names
import ./rules/hints { Motive }

with test_tabs

test "after the fireworks comes a new evening, with a new supply and the same hedges" {
  tab = open_page()
  tab.click("Hedges")
  tab.click("Hedge the left corner of Owl Corner")
  tab.click("Hurry")
  run_for(tab, 22s)
  expect news(tab) == "The evening is over. 104 of 200 found a cake."
  expect tab.is_visible("Evening 1")

  run_for(tab, 3s)
  expect tab.is_visible("Evening 2")
  expect tab.texts(css(".cakes")) == ["0 handed out + 200 remaining = 200 cakes"]
  expect tab.attribute("Hedge the left corner of Owl Corner", "aria-pressed") == "true"

  tab.click("Next evening")
  expect tab.is_visible("Evening 3") and tab.is_visible("Play")
}

test "a dare is won when an evening that meets it ends" {
  tab = open_page()
  expect tab.texts("Dares") == ["0/4"]

  // The cakes are on the right, and this keeps the crowd going left.
  tab.click("Decoys")
  tab.click("Send decoys left at Market Cross")
  tab.click("Hedges")
  tab.click("Hedge the right corner of Market Cross")
  tab.type("Turns in sight", "6")
  tab.click("Hurry")
  run_for(tab, 22s)
  expect tab.is_visible("You won a dare: The goose chase")
  expect tab.texts("Dares") == ["1/4"]

  tab.click("Dares")
  expect tab.texts(css("li:has(.badge) small")) == ["Let nobody at all find a cake."]
}

test "the decoys and the sight stay for the next evening too" {
  tab = open_page()
  tab.click("Decoys")
  tab.click("Send decoys right at Wren Corner")
  tab.type("Turns in sight", "2")
  tab.click("Next evening")
  expect tab.is_visible("Evening 2") and tab.is_visible("Walkers see the last 2 turns")
  expect tab.count(css(".round[aria-pressed=true]")) == 1

  // Each of the three turns once in four and a half seconds, and no walker gets that far so soon.
  tab.click("Chart the turns at Wren Corner")
  run_for(tab, 9s)
  expect tab.texts(css("figure li")) == ["hunch 0", "imitation 0", "coin toss 0", "decoy 6"]
}

test "what the viewer does on the page is what happens to the evening, and nothing else does" {
  tab = open_page()
  var twin = festival_after(0s)
  tab.click("Hurry")

  browsing.move_cakes(tab, "Poppy", "Lime")
  twin.move_cakes(7, 1)
  tab.click("Hedges")
  tab.click("Hedge the left corner of Market Cross")
  twin.toggle_hedge(0, :left)
  run_both(tab, edit twin)

  tab.click("Decoys")
  tab.click("Send decoys right at Mill Fork")
  twin.toggle_decoys(1, :right)
  tab.type("Turns in sight", "6")
  twin.set_sight(6)
  run_both(tab, edit twin)

  tab.click("Send decoys right at Mill Fork")
  twin.toggle_decoys(1, :right)
  tab.click("Hedges")
  tab.click("Hedge the left corner of Market Cross")
  twin.toggle_hedge(0, :left)
  run_both(tab, edit twin)

  for gate, stock in twin.cakes.stalls {
    expect tab.is_visible("{names.gates[gate]} stall, {stock.with_noun("cake", "cakes")}")
  }

  for fork, name in names.forks {
    turns = twin.passages.filter(turn => turn.fork == fork)
    counts =
      Motive.all.map(why => turns.count(turn => not turn.is_decoy and turn.choice.motive == why))
    decoys = turns.count(turn => turn.is_decoy)
    tab.click("Chart the turns at {name}")
    expect tab.texts(css("figure li"))
      == ["hunch {counts[0]}", "imitation {counts[1]}", "coin toss {counts[2]}", "decoy {decoys}"]
  }
}

// The page is hurrying, so four of its seconds are sixteen of the evening's.
fn run_both(tab: test_tabs.BrowserTab, edit twin: Festival) {
  run_for(tab, 4s)
  for _ in 0..16 * 60 { twin.step() }
}

test "running it again puts the cakes back and empties the hand, and the evening goes as before" {
  set_time_limit(5m)
  tab = open_page()
  browsing.move_cakes(tab, "Violet", "Cherry")
  tab.click("Poppy stall, 100 cakes")
  expect tab.count(css(".carrying")) == 1

  tab.press("r")
  expect heading(tab) == "Evening 1, run 2" and tab.is_visible("Play")
  expect tab.count(css(".carrying")) == 0
  expect stocked(tab) == as_baked
  expect tab.texts(css("figure li")) == ["hunch 0", "imitation 0", "coin toss 0", "decoy 0"]
  expect read_logbook(tab) == []

  finish_run(tab)
  expect news(tab) == "The evening is over. 104 of 200 found a cake."
  run_for(tab, 3s)
  expect heading(tab) == "Evening 2"
}

test "running it again keeps the hedges, decoys, sight and pace, and any run can win a dare" {
  set_time_limit(5m)
  tab = open_page()
  tab.click("Decoys")
  tab.click("Send decoys left at Market Cross")
  tab.click("Hedges")
  tab.click("Hedge the right corner of Market Cross")
  tab.click("Hurry")
  tab.click("Play")
  tab.click("Run it again")

  // The key works while the slider has the focus.
  tab.type("Turns in sight", "6")
  tab.press_in("Turns in sight", "r")
  expect heading(tab) == "Evening 1, run 3" and tab.is_visible("Walkers see the last 6 turns")
  expect tab.attribute("Hurry", "aria-pressed") == "true"

  tab.click("Pause")
  finish_run(tab)
  expect news(tab) == "The evening is over. 0 of 200 found a cake."
  expect tab.is_visible("You won a dare: The goose chase")
}

test "a later evening is run again with its own cakes" {
  tab = open_page()
  tab.press("n")
  its_own = stocked(tab)
  expect its_own != as_baked
  tab.press("r")
  expect heading(tab) == "Evening 2, run 2" and stocked(tab) == its_own
}

test "the festival waits while its tab is hidden" {
  tab = open_page(width: 1280, height: 800)
  tab.click("Play")
  tab.hide()
  wait(2m)
  tab.show()
  wait(200ms)
  expect heading(tab) == "Evening 1"
  expect tab.texts(css(".figures p")) == ["0 handed out + 200 remaining = 200 cakes", "0 got none"]
}
