import shading { vec2 }
import test_tabs { BrowserTab, css }
import ./helpers/browsing { as_baked, open_page, stall, stocked }
import ./helpers/pointers { Device, middle, on_screen }
import ./scene/hedges
import ./scene/signposts

with test_tabs

// Two fingers land at these points of the map, spread to the first and last lawns, and lift.
fn pinch(tab: BrowserTab, first: Vec2, second: Vec2, lifts: [Int]) {
  for i, at in [first, second] { Device.finger.land(tab, on_screen(at), finger: i + 1) }
  for i, at in [vec2(-70, 20), vec2(70, 28)] {
    Device.finger.slide(tab, on_screen(at), finger: i + 1)
  }

  for finger in lifts { Device.finger.lift(tab, finger: finger) }
}

fn stall_width(tab: BrowserTab) -> F64 { tab.bounding_box(css(".stall:first-child")).width }

test "a pinch whose second finger lands on the cakes zooms in, and doesn't move them" {
  tab = open_page()
  before = stall_width(tab)
  pinch(tab, vec2(20, 22), vec2(47, 6), [1, 2])
  expect stocked(tab) == as_baked
  expect stall_width(tab) > before * 1.2
}

test "a pinch zooms in and changes nothing else, wherever the fingers land and whichever lifts first" {
  set_time_limit(8m)
  lifts = each([1, 2], [2, 1])
  tab = open_page()
  tab.click("Hedges")
  (page, width) = (tab.screen(), stall_width(tab))

  // These are the meadow, both piles of cakes, a bare stall, a signpost and a hedge's button.
  places = [
    vec2(10, 55),
    vec2(47, 6),
    vec2(66, 6),
    vec2(-10, 6),
    signposts.position(2) - vec2(0, signposts.board_height),
    hedges.bush_position(0, :left, 2),
  ]

  for first in places {
    for second in places.filter(place => place != first) {
      pinch(tab, first, second, lifts)
      expect tab.screen() == page and tab.count(css(".carrying")) == 0
      expect stall_width(tab) > width * 1.2
      for _ in 0..8 { tab.scroll_by(css(".map"), 0.0, 300.0) }
      expect stall_width(tab) == width
    }
  }
}

test "a finger that's dragging cakes doesn't move the view, or drop them when another taps a panel" {
  tab = open_page()
  tab.scroll_by("Violet stall, 100 cakes", 0.0, -300.0)
  rose = tab.bounding_box("Rose stall, 0 cakes")
  Device.finger.land(tab, middle(tab, stall("Violet")))
  Device.finger.slide(tab, middle(tab, stall("Rose")))

  // A Device only lands on the map.
  tab.finger_down(css(".news"), 5.0, 5.0, finger: 2)
  Device.finger.lift(tab, finger: 2)
  Device.finger.lift(tab)
  expect tab.bounding_box("Rose stall, 100 cakes") == rose
}
