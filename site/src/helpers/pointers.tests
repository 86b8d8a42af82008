// Helpers for tests that press and drag at points of the window, by mouse or by finger.
import test_tabs { BrowserTab, css }

pub type Device = mouse | finger

// In pixels, from the window's top left corner.
pub data Point { x: F64, y: F64 }

pub fn Point.plus(self, x: F64, y: F64) -> Point { Point { x: @x + x, y: @y + y } }

pub fn Device.land(self, tab: BrowserTab, at: Point) {
  if self == :finger { return tab.finger_down(css(".map"), at.x, at.y) }
  tab.point_at(css(".map"), at.x, at.y)
  tab.pointer_down()
}

pub fn Device.slide(self, tab: BrowserTab, to: Point) {
  if self == :finger { return tab.finger_move(css(".map"), to.x, to.y) }
  tab.point_at(css(".map"), to.x, to.y)
}

pub fn Device.lift(self, tab: BrowserTab) {
  if self == :finger { tab.finger_up() } else { tab.pointer_up() }
}

// Goes down at the first point, through the others, and up at the last.
pub fn Device.trace(self, tab: BrowserTab, points: [Point]) {
  @land(tab, points[0])
  for point in points[1..] { @slide(tab, point) }
  @lift(tab)
}

pub fn middle(tab: BrowserTab, target: Str) -> Point {
  box = tab.bounding_box(target)
  Point { x: box.x + box.width / 2.0, y: box.y + box.height / 2.0 }
}

// The points that are a pixel inside its left and right ends.
pub fn ends(tab: BrowserTab, target: Str) -> List<Point> {
  box = tab.bounding_box(target)
  y = box.y + box.height / 2.0
  [Point { x: box.x + 1.0, y }, Point { x: box.x + box.width - 1.0, y }]
}
