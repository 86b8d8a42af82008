import shading { vec2 }
import test_tabs { BrowserTab, css }
import ./looking { on_screen, open_without_picture }

with test_tabs

// Two fingers land at these points of the map, spread to the first and last lawns, and lift.
fn pinch(tab: BrowserTab, first: Vec2, second: Vec2, lifts: [Int]) {
  for i, at in [first, second] {
    tab.finger_down(css(".map"), on_screen(at).0, on_screen(at).1, finger: i + 1)
  }

  for i, at in [vec2(-70, 20), vec2(70, 28)] {
    tab.finger_move(css(".map"), on_screen(at).0, on_screen(at).1, finger: i + 1)
  }

  for finger in lifts { tab.finger_up(finger: finger) }
}

fn stall_width(tab: BrowserTab) -> F64 { tab.bounding_box(css(".stall:first-child")).width }

test "a pinch whose second finger lands on the cakes zooms in, and doesn't move them" {
  tab = open_without_picture()
  before = stall_width(tab)
  pinch(tab, vec2(20, 22), vec2(47, 6), [1, 2])
  expect tab.texts(css(".stocked")) == ["Violet100", "Poppy100"]
  expect stall_width(tab) > before * 1.2
}
