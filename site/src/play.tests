import test_tabs { css }
import ./looking { open_without_picture, run_for }

with test_tabs

test "after the fireworks comes a new evening, with a new supply and the same hedges" {
  tab = open_without_picture()
  tab.click("Hedges")
  tab.click("Hedge the left corner of Owl Corner")
  tab.click("Hurry")
  run_for(tab, 22s)
  expect tab.texts(css(".news")) == ["The evening is over. 109 of 200 found a cake."]
  expect tab.is_visible("Evening 1")

  run_for(tab, 3s)
  expect tab.is_visible("Evening 2")
  expect tab.texts(css(".cakes")) == ["0 handed out + 200 remaining = 200 cakes"]
  expect tab.attribute("Hedge the left corner of Owl Corner", "aria-pressed") == "true"

  tab.click("Next evening")
  expect tab.is_visible("Evening 3") and tab.is_visible("Play")
}

test "a dare is won when an evening that meets it ends" {
  tab = open_without_picture()
  expect tab.texts("Dares") == ["0/4"]

  // The cakes are on the right, and this keeps the crowd going left.
  tab.click("Decoys")
  tab.click("Send decoys left at Market Cross")
  tab.click("Hedges")
  tab.click("Hedge the right corner of Market Cross")
  tab.type("Turns in sight", "6")
  tab.click("Hurry")
  run_for(tab, 22s)
  expect tab.is_visible("You won a dare: The goose chase")
  expect tab.texts("Dares") == ["1/4"]

  tab.click("Dares")
  expect tab.texts(css("li:has(.badge) small")) == ["Let nobody at all find a cake."]
}
