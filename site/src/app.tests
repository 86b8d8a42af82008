import shading { vec2 }
import test_tabs { css, open_tab, role, wait }
import ./looking { color_at, is_cobble, is_green, look, open_festival }
import ./scene/map

with test_tabs

test "a browser without WebGPU is told so" {
  tab = open_tab("/")
  wait(1s)
  expect tab.texts(role(:alert)) == ["This page needs a browser with WebGPU."]
}

test "cobbled lanes cross a green meadow" {
  tab = open_festival()
  look(tab)
  expect is_green(color_at(tab, vec2(14, 84)))
  for lane in [2, 5, 6, 11, 14] { expect is_cobble(color_at(tab, map.along(lane, 0.3))) }
}
