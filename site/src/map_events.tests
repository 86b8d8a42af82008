// Which of the browser's events count as a press, a drag or a pinch.
import shading { vec2 }
import test_tabs { BrowserTab, css }
import ./helpers/browsing {
  as_baked, is_hand_empty, open_page, picked, sign, stall, stocked, zoom_in_on,
}
import ./helpers/pointers { Device, Point, ends, middle, on_screen }
import ./scene/hedges
import ./scene/signposts

with test_tabs

test "a tap that rolls off the edge of a stall picks up its cakes" {
  (width, height) = each((360, 740), (390, 844))
  tab = open_page(width: width, height: height)
  edge = ends(tab, stall("Violet"))[1].plus(-1.0, 0.0)
  Device.finger.trace(tab, [edge, edge.plus(6.0, 0.0)])
  expect stocked(tab) == as_baked and picked(tab) == ["Violet100"] and tab.is_disabled("Undo")
  tab.tap(stall("Mint"))
  expect stocked(tab) == ["Mint100", "Poppy100"]
}

test "where two signs nearly meet, a press on the end of either picks up that stall's cakes" {
  device = each(Device.all)
  (name, end, other_pile) = each(("Violet", 1, "Poppy100"), ("Poppy", 0, "Violet100"))
  tab = open_page(width: 568, height: 320)
  device.trace(tab, [ends(tab, sign(name))[end]])
  device.trace(tab, [middle(tab, stall("Mint"))])
  expect stocked(tab) == ["Mint100", other_pile]
}

test "on the smallest screen, a drag to the next stall is one move" {
  tab = open_page(width: 568, height: 320)
  Device.finger.trace(tab, [middle(tab, stall("Violet")), middle(tab, stall("Poppy"))])
  expect stocked(tab) == ["Poppy200"] and is_hand_empty(tab)
  tab.click("Undo")
  expect stocked(tab) == as_baked and tab.is_disabled("Undo")
}

test "what strays 10 pixels at most is a press where it began, and what strays further is a drag" {
  set_time_limit(8m)
  (device, is_holding) = (each(Device.all), each(false, true))
  tab = open_page(width: 568, height: 320)
  violet = middle(tab, stall("Violet"))
  for start in ends(tab, stall("Poppy")) + ends(tab, sign("Poppy")) {
    for (x, y) in [(0.0, 0.0), (-10.0, 0.0), (6.0, 8.0), (0.0, -11.0)] {
      if is_holding { device.trace(tab, [violet]) }
      from = Point { x: start.x.floor(), y: start.y.floor() }
      device.trace(tab, [from, from.plus(x, y)])
      if y == -11.0 {
        expect is_hand_empty(tab)
      } else if is_holding {
        expect stocked(tab) == ["Poppy200"] and is_hand_empty(tab)
      } else {
        expect stocked(tab) == as_baked and picked(tab) == ["Poppy100"]
      }

      // It made one move at most.
      tab.press("u")
      expect stocked(tab) == as_baked and tab.is_disabled("Undo")
      tab.press("escape")
    }
  }
}

test "Enter and the space bar each make one press, and so does a click with Ctrl held" {
  way = each("enter", "space", "ctrl")
  tab = open_page()
  if way == "ctrl" { tab.key_down("ctrl") }
  for (name, held) in [("Violet", 1), ("Mint", 0)] {
    if way == "ctrl" { tab.click(stall(name)) } else { tab.press_in(stall(name), way) }
    expect picked(tab).size == held
  }

  expect stocked(tab) == ["Mint100", "Poppy100"]
}

test "a held space bar is one press" {
  tab = open_page()
  tab.focus(stall("Poppy"))
  tab.key_down("space")
  tab.key_repeat("space")
  tab.key_up("space")
  expect picked(tab) == ["Poppy100"]
}

test "a press that opens the browser's menu leaves the hand empty, and moves nothing" {
  tab = open_page()
  tab.click(stall("Violet"))
  tab.right_click(stall("Mint"))
  expect is_hand_empty(tab) and stocked(tab) == as_baked

  // The menu can open with the main button down too, as it does for Ctrl on a Mac.
  Device.mouse.land(tab, middle(tab, stall("Poppy")))
  expect not is_hand_empty(tab)
  tab.fire_event(stall("Poppy"), "contextmenu")
  expect is_hand_empty(tab)
}

test "a drag on the meadow moves the view, unless Ctrl might have opened the browser's menu" {
  holds_ctrl = each(false, true)
  tab = open_page()
  zoom_in_on(tab, stall("Mint"))
  before = tab.bounding_box(stall("Mint"))
  if holds_ctrl { tab.key_down("ctrl") }
  meadow = Point { x: 560.0, y: 600.0 }
  Device.mouse.trace(tab, [meadow, meadow.plus(80.0, 0.0)])
  expect (tab.bounding_box(stall("Mint")) == before) == holds_ctrl
}

// Two fingers land at these points of the map, spread to the first and last lawns, and lift.
fn pinch(tab: BrowserTab, first: Vec2, second: Vec2, lifts: [Int]) {
  for i, at in [first, second] { Device.finger.land(tab, on_screen(at), finger: i + 1) }
  for i, at in [vec2(-70, 20), vec2(70, 28)] {
    Device.finger.slide(tab, on_screen(at), finger: i + 1)
  }

  for finger in lifts { Device.finger.lift(tab, finger: finger) }
}

fn stall_width(tab: BrowserTab) -> F64 { tab.bounding_box(css(".stall:first-child")).width }

test "a pinch whose second finger lands on the cakes zooms in, and doesn't move them" {
  tab = open_page()
  before = stall_width(tab)
  pinch(tab, vec2(20, 22), vec2(47, 6), [1, 2])
  expect stocked(tab) == as_baked
  expect stall_width(tab) > before * 1.2
}

test "a pinch zooms in and changes nothing else, wherever the fingers land and whichever lifts first" {
  set_time_limit(8m)
  lifts = each([1, 2], [2, 1])
  tab = open_page()
  tab.click("Hedges")
  (page, width) = (tab.screen(), stall_width(tab))

  // These are the meadow, both piles of cakes, a bare stall, a signpost and a hedge's button.
  places = [
    vec2(10, 55),
    vec2(47, 6),
    vec2(66, 6),
    vec2(-10, 6),
    signposts.position(2) - vec2(0, signposts.board_height),
    hedges.bush_position(0, :left, 2),
  ]

  for first in places {
    for second in places.filter(place => place != first) {
      pinch(tab, first, second, lifts)
      expect tab.screen() == page and tab.count(css(".carrying")) == 0
      expect stall_width(tab) > width * 1.2
      for _ in 0..8 { tab.scroll_by(css(".map"), 0.0, 300.0) }
      expect stall_width(tab) == width
    }
  }
}

test "a finger that's dragging cakes doesn't move the view, or drop them when another taps a panel" {
  tab = open_page()
  tab.scroll_by("Violet stall, 100 cakes", 0.0, -300.0)
  rose = tab.bounding_box("Rose stall, 0 cakes")
  Device.finger.land(tab, middle(tab, stall("Violet")))
  Device.finger.slide(tab, middle(tab, stall("Rose")))

  // A Device only lands on the map.
  tab.finger_down(css(".news"), 5.0, 5.0, finger: 2)
  Device.finger.lift(tab, finger: 2)
  Device.finger.lift(tab)
  expect tab.bounding_box("Rose stall, 100 cakes") == rose
}
