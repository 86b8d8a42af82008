// The tools' panel: hedges, decoys and the slider.
import shading { vec2 }
import test_tabs
import ../helpers/browsing { open_page, run_for }
import ../helpers/looking { color_at, is_blue, is_gold, is_green, look, resembles }
import ../rules/paths
import ../scene/crowd
import ../scene/hedges
import ../scene/map
import ../scene/signposts
import ../scene/troupes { scarlet }

with test_tabs

test "hedges on both corners grow up, and turn a blue lane gold" {
  set_time_limit(8m)
  tab = open_page(gpu: :drawing)
  tab.click("Hedges")
  tab.click("Hedge the left corner of Market Cross")
  tab.click("Hedge the right corner of Market Cross")

  // It takes five more walkers to tread out the last blue trail, and few now go left.
  run_for(tab, 20s)
  look(tab)

  // The top of a bush stands in front of the lane. This point is between its white flowers.
  for side in [paths.Side.left, paths.Side.right] {
    expect is_green(color_at(tab, hedges.bush_position(0, side, 5) - vec2(0.5, 3.3)))
  }

  lane = List.filled_by(40, k => color_at(tab, map.along(1, 0.35 + F32(k) * 0.005)))
  expect lane.any(is_gold) and not lane.any(is_blue)
}

test "decoys in scarlet march round the corner where they're planted" {
  set_time_limit(8m)
  tab = open_page(gpu: :drawing)
  tab.click("Decoys")
  tab.click("Send decoys left at Chapel Fork")
  tab.click("Send decoys right at Chapel Fork")
  expect tab.attribute("Send decoys left at Chapel Fork", "aria-pressed") == "false"
  run_for(tab, 3s)
  look(tab)

  // The leader reached the fork after 70 of those 180 ticks.
  expect resembles(color_at(tab, crowd.on_lane(0, 6, 110.0 / 250) - vec2(0, 1.7)), scarlet)
  expect resembles(color_at(tab, signposts.position(2) + vec2(0.8, -10.5)), scarlet)
  expect not resembles(color_at(tab, signposts.position(2) + vec2(-0.8, -10.5)), scarlet)
}

test "the slider sets how many turns the walkers see" {
  tab = open_page()
  expect tab.is_visible("Walkers see the last 4 turns")
  tab.type("Turns in sight", "1")
  expect tab.is_visible("Walkers see the last 1 turn")
  tab.type("Turns in sight", "0")
  expect tab.is_visible("Walkers see nobody")
}
