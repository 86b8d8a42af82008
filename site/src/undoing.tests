// Taking back moves of the cakes, as the page shows it.
import shading { vec2 }
import test_tabs { BrowserTab, css, wait }
import ./helpers/browsing {
  as_baked, expect_nothing_to_undo, finish_run, heading, move_cakes, news, open_page, read_logbook,
  run_for, stall, stocked,
}
import ./helpers/looking { color_at, is_blue, is_gold, look, shows_cakes }
import ./helpers/pointers { Device, middle, on_screen }
import ./rules/festival { Festival, play_out }
import ./rules/luck { opening_seed }
import ./rules/setup { Setup }
import ./scene/footprints
import ./scene/gates

with test_tabs

test "a move is taken back, and then there's nothing to undo" {
  tab = open_page()
  expect_nothing_to_undo(tab)
  move_cakes(tab, "Violet", "Cherry")
  expect stocked(tab) == ["Cherry100", "Poppy100"]
  tab.click("Undo")
  expect stocked(tab) == as_baked
  expect_nothing_to_undo(tab)
}

test "U goes back a move at a time with any tool, and the run stays changed on the way" {
  set_time_limit(5m)
  tab = open_page()
  move_cakes(tab, "Violet", "Poppy")
  move_cakes(tab, "Poppy", "Lime")
  expect stocked(tab) == ["Lime200"]
  tab.click("Hedges")
  tab.press("u")
  expect stocked(tab) == ["Poppy200"]
  tab.press("u")
  expect stocked(tab) == as_baked and tab.texts(css(".tools [aria-pressed=true]")) == ["Hedges"]

  finish_run(tab)
  expect read_logbook(tab).map(line => (line[0], line[1]))
    == [("Evening 1, run 1 changed on the way", "104")]
}

// The page opens 13 seconds into the first evening, and this leaves it paused at about 67.
fn join_uneven_piles(tab: BrowserTab) {
  run_for(tab, 53s)
  for _ in 0..20 {
    if stocked(tab) != ["Violet28", "Poppy99"] { run_for(tab, 100ms) }
  }

  expect stocked(tab) == ["Violet28", "Poppy99"]
  move_cakes(tab, "Violet", "Poppy")
  expect stocked(tab) == ["Poppy127"]
}

test "uneven piles part as they were joined" {
  set_time_limit(5m)
  tab = open_page()
  join_uneven_piles(tab)
  tab.click("Undo")
  expect stocked(tab) == ["Violet28", "Poppy99"]
  finish_run(tab)
  expect news(tab) == "The evening is over. 104 of 200 found a cake."
}

test "cakes that were handed out from a joined pile stay handed out" {
  set_time_limit(5m)
  tab = open_page()
  join_uneven_piles(tab)
  finish_run(tab)
  expect stocked(tab) == ["Poppy124"]

  // This is in the fireworks, which are no part of the run's record.
  lines = read_logbook(tab)
  tab.click("Undo")
  expect stocked(tab) == ["Violet28", "Poppy96"] and read_logbook(tab) == lines
  expect tab.texts(css(".cakes")) == ["76 handed out + 124 remaining = 200 cakes"]
}

test "all of a joined pile counts as brought, even to the stall that some of it came from" {
  set_time_limit(5m)
  tab = open_page(width: 1280, height: 800)
  move_cakes(tab, "Violet", "Poppy")
  move_cakes(tab, "Poppy", "Violet")
  run_for(tab, 45s)
  expect stocked(tab) == ["Violet150"]
  tab.click("Undo")
  expect stocked(tab) == ["Poppy150"]
  tab.click("Undo")
  expect stocked(tab) == ["Violet100", "Poppy50"] and tab.is_disabled("Undo")
  expect tab.texts(css(".cakes")) == ["50 handed out + 150 remaining = 200 cakes"]
}

test "an undo during play leaves the walkers where they were, with their hints and footprints" {
  set_time_limit(16m)
  tab = open_page(gpu: :drawing)
  tab.press("r")
  move_cakes(tab, "Violet", "Cherry")
  tab.press("p")
  wait(10s)
  turns = tab.texts(css("figure li"))
  tab.click("Undo")
  expect stocked(tab) == as_baked and tab.texts(css("figure li")) == turns
  wait(1s)
  tab.press("p")

  var twin = Festival(opening_seed, Setup {})
  twin.move_cakes(6, 0)
  for _ in 0..600 { twin.step() }

  twin.undo_move()
  for _ in 0..60 { twin.step() }

  // Some of the prints are behind people.
  look(tab)
  expect [0, 6, 7].map(gate => shows_cakes(tab, gate)) == [false, true, true]
  prints = footprints.prints(twin, 660).map(print => color_at(tab, print.at))
  expect prints.count(color => is_gold(color) or is_blue(color)) * 3 > prints.size

  play_out(edit twin)
  finish_run(tab)
  expect news(tab) == "The evening is over. {twin.cakes.handed_out} of 200 found a cake."
}

test "an undo leaves hedges, decoys and sight alone" {
  tab = open_page()
  move_cakes(tab, "Violet", "Cherry")
  tab.click("Decoys")
  tab.click("Send decoys left at Owl Corner")
  tab.click("Hedges")
  tab.click("Hedge the left corner of Market Cross")
  tab.type("Turns in sight", "2")

  tab.press("u")
  expect stocked(tab) == as_baked and tab.is_visible("Walkers see the last 2 turns")
  expect tab.attribute("Hedge the left corner of Market Cross", "aria-pressed") == "true"
  tab.click("Decoys")
  expect tab.attribute("Send decoys left at Owl Corner", "aria-pressed") == "true"
}

test "cakes that went back weren't moved, and every run starts with nothing to undo" {
  tab = open_page()
  move_cakes(tab, "Violet", "Violet")
  Device.mouse.trace(tab, [middle(tab, stall("Poppy")), on_screen(vec2(38, 40))])
  expect_nothing_to_undo(tab)

  move_cakes(tab, "Violet", "Cherry")
  expect tab.is_enabled("Undo")
  tab.press("r")
  expect_nothing_to_undo(tab)

  move_cakes(tab, "Violet", "Cherry")
  expect tab.is_enabled("Undo")
  tab.click("Next evening")
  expect heading(tab) == "Evening 2"
  expect_nothing_to_undo(tab)
}

test "the keys still work once the button has disabled itself under the focus" {
  tab = open_page()
  move_cakes(tab, "Violet", "Cherry")
  tab.press_in("Undo", "enter")
  expect tab.is_disabled("Undo")
  wait(200ms)
  tab.press("r")
  expect heading(tab) == "Evening 1, run 2"
}

test "all that the explanation says of joined piles is that Undo parts them" {
  tab = open_page()
  tab.press("?")
  words = tab.texts(css("dialog")).join("")
  expect words.contains("parts piles that you joined")
    and words.split_text("joined").list().size == 2
}
