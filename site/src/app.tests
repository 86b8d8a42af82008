import shading { vec2 }
import test_tabs { css, open_tab, role, wait }
import ./looking {
  color_at, evening_after, is_cobble, is_green, look, open_festival, resembles, run_for,
}
import ./scene/crowd
import ./scene/map
import ./scene/townsfolk { Looks }

with test_tabs

test "a browser without WebGPU is told so" {
  tab = open_tab("/")
  wait(1s)
  expect tab.texts(role(:alert)) == ["This page needs a browser with WebGPU."]
}

test "cobbled lanes cross a green meadow" {
  tab = open_festival()
  look(tab)
  expect is_green(color_at(tab, vec2(14, 84)))
  for lane in [2, 5, 6, 11, 14] { expect is_cobble(color_at(tab, map.along(lane, 0.3))) }
}

test "a walker is drawn in their own coat, as far along the lane as they've walked" {
  tab = open_festival()
  leader = evening_after(1s).walking[0]
  chest = crowd.on_lane(leader.id, leader.lane, F32(14 * 60 - leader.since) / 250) - vec2(0, 1.4)
  look(tab)
  expect not resembles(color_at(tab, chest), Looks.of(leader.id).coat)

  run_for(tab, 1s)
  look(tab)
  expect resembles(color_at(tab, chest), Looks.of(leader.id).coat)
}
