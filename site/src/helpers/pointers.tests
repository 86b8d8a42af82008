// Helpers for tests that press and drag at points of the window, by mouse or by finger.
import shading { Vec2, vec2 }
import test_tabs { BoundingBox, BrowserTab, css }
import ../scene/viewport { Viewport }

// In pixels, from the window's top left corner.
pub data Point { x: F64, y: F64 }

pub fn Point.plus(self, x: F64, y: F64) -> Point { Point { x: @x + x, y: @y + y } }

// Where a point of the map is, in a window of `open_page`'s usual size that isn't zoomed.
pub fn on_screen(at: Vec2) -> Point {
  pixel = Viewport { size: vec2(1120, 700) }.to_screen(at)
  Point { x: F64(pixel.x), y: F64(pixel.y) }
}

pub fn center(box: BoundingBox) -> Point {
  Point { x: box.x + box.width / 2.0, y: box.y + box.height / 2.0 }
}

pub fn middle(tab: BrowserTab, target: Str) -> Point { center(tab.bounding_box(target)) }

// The points that are a pixel inside its left and right ends.
pub fn ends(tab: BrowserTab, target: Str) -> List<Point> {
  box = tab.bounding_box(target)
  y = box.y + box.height / 2.0
  [Point { x: box.x + 1.0, y }, Point { x: box.x + box.width - 1.0, y }]
}

pub type Device = mouse | finger

// It has to land on the map, but may then slide over a panel. `finger` tells apart fingers that are
// down at once.
pub fn Device.land(self, tab: BrowserTab, at: Point, finger: Int = 1) {
  if self == :finger {
    return tab.finger_down(css(".map"), at.x, at.y, finger: finger)
  }

  tab.point_at(css(".map"), at.x, at.y)
  tab.pointer_down()
}

pub fn Device.slide(self, tab: BrowserTab, to: Point, finger: Int = 1) {
  if self == :finger {
    return tab.finger_move(css(".map"), to.x, to.y, finger: finger)
  }

  tab.point_at(css(".map"), to.x, to.y)
}

pub fn Device.lift(self, tab: BrowserTab, finger: Int = 1) {
  if self == :finger { tab.finger_up(finger: finger) } else { tab.pointer_up() }
}

// Goes down at the first point, through the others, and up at the last.
pub fn Device.trace(self, tab: BrowserTab, points: [Point]) {
  @land(tab, points[0])
  for point in points[1..] { @slide(tab, point) }
  @lift(tab)
}
