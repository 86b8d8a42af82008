// Helpers for tests that open the page and look at its picture.
import shading { Vec2, vec2 }
import test_tabs { BrowserTab, TestColor, css, open_blank_tab, wait }
import ./scene/viewport { Viewport }

// The GPU is slow, so once the page has charted its lanes, nothing is drawn until a test calls
// `look`.
pub fn open_festival() -> BrowserTab {
  tab = open_blank_tab()
  tab.add_gpu()
  tab.resize(1120, 700)
  tab.set_frame_rate(10)
  tab.visit("/")
  wait(100ms)
  tab.set_gpu_drawing(false)
  tab
}

// Draws two frames, which takes a fifth of a second of the festival's time.
pub fn look(tab: BrowserTab) {
  tab.set_gpu_drawing(true)
  wait(200ms)
  tab.set_gpu_drawing(false)
}

pub fn on_screen(at: Vec2) -> (F64, F64) {
  pixel = Viewport { size: vec2(1120, 700) }.to_screen(at)
  (F64(pixel.x), F64(pixel.y))
}

// The color that's drawn at a point on the map.
pub fn color_at(tab: BrowserTab, at: Vec2) -> TestColor {
  (x, y) = on_screen(at)
  tab.color_at(css("canvas"), x, y)
}

pub fn is_green(color: TestColor) -> Bool { color.g > color.r + 10 and color.g > color.b }

pub fn is_cobble(color: TestColor) -> Bool { color.g < color.r < 110 and color.g < color.b }
