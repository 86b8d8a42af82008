import shading { vec2 }
import test_tabs { css }
import ./looking {
  color_at, look, open_festival, open_without_picture, point_at, resembles, shows_cakes,
}

with test_tabs

test "one press picks up a stall's cakes, and the next puts them down" {
  tab = open_without_picture()
  expect tab.texts(css(".stocked")) == ["Violet100", "Poppy100"]
  tab.click("Cherry stall, 0 cakes")
  tab.click("Violet stall, 100 cakes")
  tab.click("Plum stall, 0 cakes")
  expect tab.texts(css(".stocked")) == ["Plum100", "Poppy100"]

  tab.click("Poppy stall, 100 cakes")
  tab.click("Plum stall, 100 cakes")
  expect tab.texts(css(".stocked")) == ["Plum200"]
}

test "dragged cakes follow the pointer, and land on a stall but not in the meadow" {
  set_time_limit(8m)
  tab = open_festival()
  point_at(tab, gates.stall_position(7))
  tab.pointer_down()
  point_at(tab, vec2(38, 40))
  look(tab)
  expect resembles(color_at(tab, vec2(34, 39.75)), gates.icing(0))
  tab.pointer_up()
  expect tab.count(css(".stocked")) == 2

  point_at(tab, gates.stall_position(7))
  tab.pointer_down()
  point_at(tab, gates.stall_position(1))
  tab.pointer_up()
  look(tab)
  expect [1, 6, 7].map(gate => shows_cakes(tab, gate)) == [true, true, false]
}
