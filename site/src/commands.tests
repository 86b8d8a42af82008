import test_tabs { css }
import ./helpers/browsing { as_baked, open_page, stocked }

with test_tabs

test "keys choose a tool, control time and open the explanation" {
  tab = open_page()
  tab.press("3")
  expect tab.texts(css(".tools [aria-pressed=true]")) == ["Decoys"]
  tab.press("p")
  expect tab.is_visible("Pause")
  tab.press("n")
  expect tab.is_visible("Evening 2")
  tab.press("?")
  expect tab.texts(css("dialog li b")) == ["Gold", "Blue", "One foot of each", "Scarlet"]
  expect tab.texts(css("dialog p b")) == ["Undo", "Run it again", "white balloon", "Logbook"]
  tab.click(css("dialog summary"))
  expect tab.is_visible("Undo a move of the cakes") and tab.texts(css("dialog kbd")).has("U")
  tab.click("Close")
  expect tab.count(css("dialog")) == 0
}

test "escape puts back cakes that were picked up" {
  tab = open_page()
  tab.click("Poppy stall, 100 cakes")
  tab.press("escape")
  tab.click("Mint stall, 0 cakes")
  expect stocked(tab) == as_baked
}

test "joined piles move as one, and another run parts them" {
  tab = open_page()
  tab.click("Poppy stall, 100 cakes")
  tab.click("Violet stall, 100 cakes")
  tab.click("Violet stall, 200 cakes")
  tab.click("Mint stall, 0 cakes")
  expect stocked(tab) == ["Mint200"]

  tab.press(each("n", "r"))
  expect tab.texts(css(".stocked b")) == ["100", "100"]
}
