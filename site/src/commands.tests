import test_tabs { css }
import ./helpers/browsing { as_baked, move_cakes, open_page, stocked }

with test_tabs

test "keys choose a tool, control time and open the explanation" {
  tab = open_page()
  tab.press("3")
  expect tab.texts(css(".tools [aria-pressed=true]")) == ["Decoys"]
  tab.press("p")
  expect tab.is_visible("Pause")
  tab.press("n")
  expect tab.is_visible("Evening 2")
  tab.press("?")
  expect tab.texts(css("dialog li b")) == ["Gold", "Blue", "One foot of each", "Scarlet"]
  expect tab.texts(css("dialog p b")) == ["Undo", "Run it again", "white balloon", "Logbook"]
  tab.click(css("dialog summary"))
  expect tab.is_visible("Undo a move of the cakes") and tab.texts(css("dialog kbd")).has("U")
  tab.click("Close")
  expect tab.count(css("dialog")) == 0
}

test "a held U goes on undoing" {
  tab = open_page()
  move_cakes(tab, "Violet", "Cherry")
  move_cakes(tab, "Poppy", "Lime")
  tab.key_down("u")
  tab.key_repeat("u")
  tab.key_up("u")
  expect stocked(tab) == as_baked
}
