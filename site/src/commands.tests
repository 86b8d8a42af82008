import test_tabs { css }
import ./helpers/browsing { as_baked, heading, move_cakes, open_page, read_logbook, stocked }

with test_tabs

test "keys choose a tool, control time and open the explanation" {
  tab = open_page()
  tab.press("3")
  expect tab.texts(css(".tools [aria-pressed=true]")) == ["Decoys"]
  tab.press("p")
  expect tab.is_visible("Pause")
  tab.press("n")
  expect tab.is_visible("Evening 2")
  tab.press("?")
  expect tab.texts(css("dialog li b")) == ["Gold", "Blue", "One foot of each", "Scarlet"]
  expect tab.texts(css("dialog p b")) == ["Undo", "Run it again", "white balloon", "Logbook"]
  tab.click(css("dialog summary"))
  expect tab.is_visible("Undo a move of the cakes") and tab.texts(css("dialog kbd")).has("U")
  tab.click("Close")
  expect tab.count(css("dialog")) == 0
}

test "a held U goes on undoing" {
  tab = open_page()
  move_cakes(tab, "Violet", "Cherry")
  move_cakes(tab, "Poppy", "Lime")
  tab.key_down("u")
  tab.key_repeat("u")
  tab.key_up("u")
  expect stocked(tab) == as_baked
}

test "a held R starts a run at each repeat" {
  tab = open_page(width: 1280, height: 800)
  tab.key_down("r")
  for _ in 0..2 { tab.key_repeat("r") }
  tab.key_up("r")
  expect heading(tab) == "Evening 1, run 4" and read_logbook(tab) == []
}

test "the keys do nothing while the logbook is open" {
  tab = open_page(width: 1280, height: 800)
  move_cakes(tab, "Violet", "Cherry")
  tab.click("Logbook")
  for key in ["u", "r", "n", "2"] { tab.press(key) }
  tab.click("Close")
  expect heading(tab) == "Evening 1" and stocked(tab) == ["Cherry100", "Poppy100"]
  expect tab.texts(css(".tools [aria-pressed=true]")) == ["Cakes"]
}
