// How the panels fit the window, and keep clear of the map.
import test_tabs { BrowserTab, css, wait }
import ./helpers/browsing {
  as_baked, comparison, finish_run, heading, move_cakes, open_page, read_logbook, run_for, stocked,
  toggle_market_hedges,
}

with test_tabs

fn expect_map_clear_on_any_screen(tab: BrowserTab) {
  for (width, height) in [
    (390, 800), (844, 390), (960, 600), (1024, 768), (1280, 800), (1920, 1080),
  ] {
    tab.resize(width, height)
    wait(200ms)
    expect not tab.overflows_horizontally(css("html"))
    for tool in ["Hedges", "Decoys"] {
      tab.click(tool)
      spots = tab.bounding_boxes(css(".spot"))
      for panel in tab.bounding_boxes(css(".panel")) {
        expect spots.all(spot => not spot.overlaps(panel))
      }
    }
  }
}

test "no panel covers a fork, a corner or a stall, on a phone or on a desk" {
  set_time_limit(8m)
  expect_map_clear_on_any_screen(open_page(gpu: :drawing))
}

test "the ledger keeps clear of the map when a comparison and a long heading make it larger" {
  set_time_limit(5m)
  tab = open_page()
  finish_run(tab)
  for _ in 0..10 { tab.press("r") }
  finish_run(tab)
  expect heading(tab) == "Evening 1, run 11" and comparison(tab).size == 2
  expect_map_clear_on_any_screen(tab)
}

test "the panels stay low, and Undo, Run it again and Logbook can be read and pressed" {
  // Each window comes with the most that the tools' panel and the ledger may take of its height.
  (width, height, tools, ledger) = each((360, 740, 245.8, 171.9), (1280, 800, 230.3, 163.9))
  tab = open_page()
  tab.resize(width, height)
  wait(200ms)
  expect tab.bounding_box(css(".desk")).height <= tools
  expect tab.bounding_box(css(".ledger")).height <= ledger
  expect not tab.overflows_horizontally(css("html"))
  expect not tab.overflows_horizontally(css(".desk"))
  for label in ["Undo", "Run it again", "Logbook"] {
    box = tab.bounding_box(label)
    expect box.x >= 0.0 and box.x + box.width <= F64(width)
    expect not tab.overflows_horizontally(label)
  }

  move_cakes(tab, "Violet", "Cherry")
  tab.click("Undo")
  expect stocked(tab) == as_baked
  tab.click("Run it again")
  expect heading(tab) == "Evening 1, run 2" and read_logbook(tab) == []
}

// Checks that each match lies within a phone's width, and that none of its text is cut off.
fn expect_readable(tab: BrowserTab, selectors: [Str]) {
  expect not tab.overflows_horizontally(css("html"))
  for selector in selectors {
    boxes = tab.bounding_boxes(css(selector))
    expect boxes.size > 0 and boxes.all(box => box.x >= 0.0 and box.x + box.width <= 360.0)
    if boxes.size == 1 { expect not tab.overflows_horizontally(css(selector)) }
  }
}

test "on a phone, the comparison, the logbook and the dares can be read, and every button pressed" {
  set_time_limit(8m)
  tab = open_page()
  tab.resize(360, 740)
  finish_run(tab)
  for _ in 0..2 {
    toggle_market_hedges(tab)
    tab.click("Run it again")

    // The ledger's figures are widest late in the evening.
    run_for(tab, 23s)
    expect_readable(tab, [".ledger", ".ledger p", ".comparison", "figure", ".panel button"])
    finish_run(tab)
    expect_readable(tab, [".ledger", ".ledger p", ".comparison", ".news"])
    expect tab.bounding_boxes(css(".ledger p")).all(box => box.x + box.width <= 348.0)
  }

  tab.click("Dares")
  expect_readable(
    tab,
    List.filled_by(4, i => "dialog li:nth-child({i + 1}) small").map(goal => goal[..]),
  )
  tab.click("Close")

  tab.click("Logbook")
  expect_readable(tab, ["dialog", "dialog table", "dialog td", "dialog button"])
  tab.click("Run it again: Evening 1, run 1")
  expect heading(tab) == "Evening 1, run 4"

  tab.click("How it works")
  expect_readable(tab, ["dialog"])
  tab.click("Close")
  tab.click("Next evening")
  expect heading(tab) == "Evening 2"
}
