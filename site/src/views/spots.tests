import test_tabs { BoundingBox, BrowserTab, css, role, wait }
import ../helpers/browsing { move_cakes, open_page, stall, stocked }
import ../helpers/pointers { Device, Point, center, middle }

with test_tabs

fn signpost(fork: ForkId) -> Text { "Chart the turns at {names.forks[fork]}" }

// A fork's two buttons, for the tool that's chosen.
fn corners(fork: ForkId) -> Text { css(".round[aria-label$='{names.forks[fork]}']") }

test "a signpost's tooltip leaves its fork's buttons in sight, and the first press on one works" {
  set_time_limit(8m)
  tool = each("Decoys", "Hedges")
  tab = open_page(width: 1280, height: 800)
  tab.click(tool)
  for fork in 0..fork_count {
    tab.hover(signpost(fork))
    wait(2s)
    expect tab.has_text(role(:tooltip), names.forks[fork])
    tip = tab.bounding_box(css(".floating-panel"))
    buttons = tab.bounding_boxes(corners(fork))
    expect buttons.size == 2 and not buttons.any(button => button.overlaps(tip))

    Device.mouse.trace(tab, [center(buttons[1])])
    expect tab.count(css(".round[aria-pressed=true]")) == fork + 1
  }
}

fn hides_a_corner(tab: BrowserTab, fork: ForkId) -> Bool {
  if tab.count(role(:tooltip)) == 0 { return false }
  tip = tab.bounding_box(css(".floating-panel"))
  tab.bounding_boxes(corners(fork)).any(button => button.overlaps(tip))
}

test "on any screen, by mouse or by keyboard, no tooltip hides its own fork's buttons" {
  set_time_limit(8m)
  (width, height) = each((568, 320), (320, 568), (1920, 1080))
  tab = open_page(width: width, height: height, gpu: :idle)
  for (tool, by_mouse) in [("2", true), ("3", false)] {
    tab.press(tool)
    for fork in 0..fork_count {
      if by_mouse { tab.hover(signpost(fork)) } else { tab.focus(signpost(fork)) }
      wait(500ms)
      expect tab.has_text(role(:tooltip), names.forks[fork]) and not hides_a_corner(tab, fork)
    }
  }
}

test "a signpost at the top of a zoomed view doesn't hide its fork's buttons with its tooltip" {
  set_time_limit(8m)
  tab = open_page()
  tab.press(each("2", "3"))
  for _ in 0..3 { tab.scroll_by(signpost(4), 0.0, -300.0) }
  for top in [100.0, 50.0, 10.0] {
    box = tab.bounding_box(signpost(4))
    meadow = Point { x: 560.0, y: 600.0 }
    Device.mouse.trace(tab, [meadow, Point { x: meadow.x, y: meadow.y + top - box.y }])
    expect (tab.bounding_box(signpost(4)).y - top).abs() < 2.0
    tab.hover(signpost(4))
    wait(500ms)
    expect not hides_a_corner(tab, 4)
  }
}

test "a press goes through a tooltip to whichever button of the map is under it" {
  set_time_limit(8m)
  tab = open_page(width: 568, height: 320, gpu: :idle)
  tab.click("Hedges")
  targets = [
    stall("Violet"),
    signpost(5),
    "Hedge the left corner of Chapel Fork",
    "Hedge the left corner of Market Cross",
  ]

  var tried = Set<Text>()
  for fork in 0..fork_count {
    for target in targets {
      tab.hover(signpost(fork))
      wait(500ms)
      at = middle(tab, target)
      spot = BoundingBox { x: at.x, y: at.y, width: 1.0, height: 1.0 }
      if tried.has(target) or not tab.bounding_box(css(".floating-panel")).overlaps(spot) {
        continue
      }

      Device.mouse.trace(tab, [at])
      expect tab.attribute(target, "aria-pressed") == "true"
      tried.add(target)
    }
  }

  expect tried.size >= 3
}

fn is_within(inner: BoundingBox, outer: BoundingBox) -> Bool {
  outer.x <= inner.x
    and inner.x + inner.width <= outer.x + outer.width
    and outer.y <= inner.y
    and inner.y + inner.height <= outer.y + outer.height
}

fn expect_readable_signs(tab: BrowserTab) {
  signs = tab.bounding_boxes(css(".sign"))
  expect signs.size == 8
  for i, one in signs { expect not signs[..i].any(other => other.overlaps(one)) }

  (map, width) = (tab.bounding_box(css(".map")), tab.bounding_box(stall("Mint")).width)
  expect signs.all(one => is_within(one, map)) and not tab.overflows_horizontally(css(".sign"))
  stocked_signs = tab.bounding_boxes(css(".stocked .sign"))
  for i, count in tab.bounding_boxes(css(".sign b")) {
    expect is_within(count, stocked_signs[i]) and count.height >= max(7.0, width * 0.095)
  }
}

test "on a small phone, the counts can be read in full, at both ends of the row" {
  set_time_limit(8m)
  (width, height) = each((568, 320), (640, 360), (667, 375), (320, 568))
  tab = open_page(width: width, height: height)
  expect tab.texts(css(".sign b")) == ["100", "100"]
  expect_readable_signs(tab)
  for (from, to) in [("Violet", "Poppy"), ("Poppy", "Cherry")] {
    move_cakes(tab, from, to)
    expect stocked(tab) == ["{to}200"]
    expect_readable_signs(tab)
  }
}

// A sign that keeps to its own gate's strip of the map can't meet another, whatever they both say.
test "on any screen, whichever stalls have the cakes, each sign keeps to its own gate" {
  set_time_limit(8m)
  tab = open_page()
  for first in [6, 4, 2, 0] {
    if first < 6 {
      for gate in [first, first + 1] { move_cakes(tab, names.gates[gate + 2], names.gates[gate]) }
    }

    for (width, height) in [
      (568, 320), (600, 320), (640, 360), (680, 375), (700, 320), (740, 360), (320, 568),
      (344, 882), (360, 740), (390, 844), (960, 600), (2560, 1080),
    ] {
      tab.resize(width, height)
      wait(200ms)
      expect_readable_signs(tab)
      stalls = tab.bounding_boxes(css(".stall"))
      pitch = stalls[1].x - stalls[0].x
      for gate, one in tab.bounding_boxes(css(".sign")) {
        left = stalls[gate].x + (stalls[gate].width - pitch) / 2.0
        expect left < one.x and one.x + one.width < left + pitch
      }
    }
  }
}
