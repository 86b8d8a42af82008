import test_tabs { css }
import ../helpers/browsing { festival_after, open_page, run_for }

with test_tabs

test "the ledger accounts for every cake and every guest" {
  tab = open_page()
  expect tab.texts(css(".figures p")) == ["0 handed out + 200 remaining = 200 cakes", "0 got none"]

  tab.click("Hurry")
  run_for(tab, 10s)
  festival = festival_after(40s)
  (fed, hungry) = (
    festival.arrivals.count(guest => guest.has_cake),
    festival.arrivals.count(guest => not guest.has_cake),
  )
  expect 0 < fed < hungry
  expect tab.texts(css(".figures p"))
    == ["{fed} handed out + {200 - fed} remaining = 200 cakes", "{hungry} got none"]
}

test "the chart is of the fork whose signpost was pressed" {
  tab = open_page()
  expect tab.is_visible("Every turn at Market Cross")
  expect tab.texts(css("figure li")) == ["hunch 4", "imitation 19", "coin toss 1", "decoy 0"]

  // Only the very first walker has been this way.
  tab.click("Chart the turns at Chapel Fork")
  expect tab.is_visible("Every turn at Chapel Fork")
  expect tab.texts(css("figure li")) == ["hunch 1", "imitation 0", "coin toss 0", "decoy 0"]
  expect tab.attribute(css("path.ink-hunch"), "d") == "M0.5 0v-1"
}
