// One run set beside another, as the page shows it.
import shading { vec2 }
import test_tabs { BrowserTab, css }
import ./helpers/browsing {
  as_baked, comparison, finish_run, heading, move_cakes, news, open_page, read_logbook, run_for,
  run_from_logbook, stocked, toggle_market_hedges,
}
import ./helpers/looking { color_at, is_blue, is_cobble, look }
import ./rules/festival { first_evening_at, whole_run }
import ./rules/forks { Hedges }
import ./rules/luck { opening_seed }
import ./rules/paths { Side }
import ./rules/runs { first_run }
import ./rules/setup { Setup }
import ./scene/balloons
import ./scene/cast { Actor }
import ./scene/crowd
import ./scene/footprints
import ./scene/guests
import ./names
import ./chart

with test_tabs

fn market_hedged() -> Setup {
  var setup = Setup {}
  setup.hedges[0] = Hedges { left: true, right: true }
  setup
}

test "an evening that's left alone twice goes the same way twice" {
  set_time_limit(5m)
  tab = open_page()
  finish_run(tab)
  expect comparison(tab) == [] and news(tab) == "The evening is over. 104 of 200 found a cake."

  tab.click("Run it again")
  expect heading(tab) == "Evening 1, run 2"
  expect tab.texts(css(".cakes")) == ["0 handed out + 200 remaining = 200 cakes"]
  expect stocked(tab) == as_baked
  for _ in 0..25 {
    fed = tab.texts(css(".cakes b"))[0]
    expect comparison(tab) == ["0 swayed", "Run 1 had fed {fed} by now"]
    run_for(tab, 1s)
  }

  expect news(tab) == "The evening is over. 104 of 200 found a cake. That's the same as in run 1."

  // The next evening has nothing to be set beside.
  run_for(tab, 3s)
  expect heading(tab) == "Evening 2" and comparison(tab) == []
}

test "hedges at Market Cross sway those whose gate differs, and so does taking them away" {
  set_time_limit(5m)
  (alone, hedged) = (whole_run(opening_seed, Setup {}), whole_run(opening_seed, market_hedged()))
  differ = hedged.arrivals.count(guest => guest.gate != alone.arrivals[guest.walker].gate)
  expect (differ, hedged.cakes.handed_out) == (169, 98)

  tab = open_page()
  finish_run(tab)
  toggle_market_hedges(tab)
  tab.press("r")
  run_for(tab, 15s)
  fed_by_then = alone.arrivals.count(guest => guest.has_cake and guest.at <= 3600)
  expect comparison(tab)[1] == "Run 1 had fed {fed_by_then} by now"
  expect tab.texts(css(".cakes b"))[0] != "{fed_by_then}"

  finish_run(tab)
  expect news(tab).ends_with("found a cake. That's 6 fewer than in run 1.")
  for _ in 0..2 {
    expect comparison(tab) == ["{differ} swayed", "Run 1 had fed 104 by now"]
    run_for(tab, 500ms)
  }

  toggle_market_hedges(tab)
  tab.press("r")
  finish_run(tab)
  expect news(tab) == "The evening is over. 104 of 200 found a cake. That's 6 more than in run 2."
  expect comparison(tab) == ["{differ} swayed", "Run 2 had fed {hedged.cakes.handed_out} by now"]
}

test "decoys and sight that nobody can use sway nobody, and an abandoned run isn't compared" {
  set_time_limit(5m)
  tab = open_page()
  tab.type("Turns in sight", "0")
  tab.press("r")
  finish_run(tab)
  expect comparison(tab) == [] and news(tab).ends_with("found a cake.")

  tab.click("Decoys")
  for fork in names.forks { tab.click("Send decoys left at {fork}") }
  tab.press("r")
  finish_run(tab)
  expect comparison(tab)[0] == "0 swayed" and news(tab).ends_with("the same as in run 2.")

  tab.type("Turns in sight", "6")
  tab.click("Hedges")
  for fork in names.forks {
    for side in Side.all { tab.click("Hedge the {side.name} corner of {fork}") }
  }

  tab.press("r")
  finish_run(tab)
  expect heading(tab) == "Evening 1, run 4"
  expect comparison(tab)[0] == "0 swayed" and news(tab).ends_with("the same as in run 3.")

  fed = tab.texts(css(".cakes b"))[0]
  expect read_logbook(tab) == [
    ["Evening 1, run 4", fed, "600", "6", "14", "7"],
    ["Evening 1, run 3", fed, "600", "0", "0", "7"],
    ["Evening 1, run 2", fed, "600", "0", "0", "0"],
  ]
}

test "decoys that are planted afresh between runs sway nobody" {
  set_time_limit(5m)
  tab = open_page()
  tab.click("Decoys")
  tab.click("Send decoys right at Market Cross")
  tab.press("r")
  finish_run(tab)

  tab.click("Hurry")
  for _ in 0..2 {
    tab.click("Send decoys right at Market Cross")
    run_for(tab, 1s)
  }

  tab.press("r")
  finish_run(tab)
  expect heading(tab) == "Evening 1, run 3"
  expect comparison(tab)[0] == "0 swayed" and news(tab).ends_with("the same as in run 2.")
}

test "the same doings at the same moments give the same run" {
  set_time_limit(5m)
  tab = open_page()
  tab.click("Hurry")
  tab.click("Decoys")
  for _ in 0..2 {
    tab.press("r")
    run_for(tab, 1.3s)
    tab.click("Send decoys right at Market Cross")
    move_cakes(tab, "Poppy", "Lime")
    run_for(tab, 7s)
    tab.click("Send decoys right at Market Cross")
    finish_run(tab)
  }

  expect comparison(tab)[0] == "0 swayed" and news(tab).ends_with("the same as in run 2.")
  expect strip(tab, 1) == strip(tab, 2) and strip(tab, 1).size > 200
}

// The turns that a strip shows, by column, as -1 for left and 1 for right. The earlier run's is
// first.
fn strip(tab: BrowserTab, number: Int) -> List<(Int, Int)> {
  var found = List<(Int, Int)>()
  for ink in chart.Ink.all {
    path = tab.attribute(css("figure svg:nth-of-type({number}) .ink-{ink.name}"), "d") else ""
    for stroke in path.split('M').list()[1..] {
      (column, some(way)) = stroke.cut_text(".5 0v") else panic("a stroke has a way")
      found.push((column.to_int() else panic("a column"), way.to_int() else panic("a way")))
    }
  }

  found.sorted()
}

test "the chart adds all the earlier run's turns, and at Market Cross they line up person by person" {
  set_time_limit(5m)
  tab = open_page()
  finish_run(tab)
  expect tab.count(css("figure svg")) == 1 and tab.texts(css("figure .run")) == []

  toggle_market_hedges(tab)
  tab.press("r")
  run_for(tab, 5s)
  expect tab.texts(css("figure .run")) == ["Run 1", "Run 2"]
  [earlier, current] = tab.bounding_boxes(css("figure svg")) else panic("there are two strips")
  expect earlier.x == current.x and earlier.width == current.width
  for number in [1, 2] {
    expect tab.attribute(css("figure svg:nth-of-type({number})"), "viewBox") == "0 -1 204 2"
  }

  (alone, hedged) = (whole_run(opening_seed, Setup {}), whole_run(opening_seed, market_hedged()))
  expect strip(tab, 1) == alone.passages
    .filter(turn => turn.fork == 0)
    .map(turn => (turn.walker, turn.choice.side.sign))
  expect strip(tab, 2) == hedged.passages
    .filter(turn => turn.fork == 0 and turn.at <= 1200)
    .map(turn => (turn.walker, turn.choice.side.sign))

  tab.click("Chart the turns at Mill Fork")
  expect strip(tab, 1).map(stroke => stroke.1)
    == alone.passages.filter(turn => turn.fork == 1).map(turn => turn.choice.side.sign)
}

// Whether the picture is white where this figure's balloon would be.
fn shows_balloon(tab: BrowserTab, carrier: Actor) -> Bool {
  above = vec2(balloons.offset.x, -balloons.offset.y) * carrier.scale - vec2(0, carrier.lift)
  color = color_at(tab, carrier.at + above)
  min(color.r, min(color.g, color.b)) > 235
}

test "a run starts with no footprints, and then white balloons show who has been swayed" {
  set_time_limit(32m)
  tab = open_page(gpu: :drawing)
  finish_run(tab)
  earlier = first_run(opening_seed, Setup {})
  prints = footprints.prints(earlier.festival, F32(earlier.festival.now))
    .filter(print => 10 < print.at.x < 14 and print.at.y > 65)
  look(tab)
  expect prints.any(print => is_blue(color_at(tab, print.at)))

  toggle_market_hedges(tab)
  tab.click("Cakes")
  tab.press("r")
  look(tab)
  expect prints.all(print => is_cobble(color_at(tab, print.at)))

  run_for(tab, 6s)
  look(tab)
  twin = first_evening_at(1440, setup: market_hedged())
  swayed = earlier.swayed_in(twin)
  expect comparison(tab)[0] == "{swayed.size} swayed"

  // A few are behind other figures.
  for drawn in [crowd.actors(twin, swayed, 1440), guests.actors(twin, swayed, 1440)] {
    carried = drawn.filter(actor => actor.subject == :balloon)
    expect carried.count(actor => shows_balloon(tab, actor)) * 3 > carried.size * 2
  }

  // Nobody can be swayed before their first turn.
  unswayed = crowd.actors(twin, Set(), 1440).filter(actor => actor.at.y > 90)
  expect unswayed.size > 2 and not unswayed.any(actor => shows_balloon(tab, actor))
}

test "the README's first experiment goes just as it's shown" {
  set_time_limit(5m)
  tab = open_page(width: 1280, height: 800)
  finish_run(tab)
  expect news(tab) == "The evening is over. 104 of 200 found a cake."
  run_for(tab, 3s)
  expect heading(tab) == "Evening 2"

  toggle_market_hedges(tab)
  run_from_logbook(tab, "Evening 1, run 1")
  expect heading(tab) == "Evening 1, run 2"
  finish_run(tab)
  expect comparison(tab)[0] == "169 swayed"
  expect news(tab) == "The evening is over. 98 of 200 found a cake. That's 6 fewer than in run 1."
}
