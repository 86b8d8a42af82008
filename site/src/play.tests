import test_tabs { css }
import ./looking { open_without_picture, run_for }

with test_tabs

test "after the fireworks comes a new evening, with a new supply and the same hedges" {
  tab = open_without_picture()
  tab.click("Hedges")
  tab.click("Hedge the left corner of Owl Corner")
  tab.click("Hurry")
  run_for(tab, 22s)
  expect tab.texts(css(".news")) == ["The evening is over. 109 of 200 found a cake."]
  expect tab.is_visible("Evening 1")

  run_for(tab, 3s)
  expect tab.is_visible("Evening 2")
  expect tab.texts(css(".cakes")) == ["0 handed out + 200 remaining = 200 cakes"]
  expect tab.attribute("Hedge the left corner of Owl Corner", "aria-pressed") == "true"

  tab.click("Next evening")
  expect tab.is_visible("Evening 3")
}
