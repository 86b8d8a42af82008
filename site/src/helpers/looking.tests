// Helpers for tests that look at the picture.
import shading { Vec2, vec2 }
import test_tabs { BrowserTab, TestColor, css, wait }
import ./pointers { on_screen }
import ../rules/paths { GateId }
import ../scene/gates

// Draws a frame, on a page that was opened with a drawing GPU.
pub fn look(tab: BrowserTab) {
  tab.set_gpu_drawing(true)
  wait(100ms)
  tab.set_gpu_drawing(false)
}

// The color that's drawn at a point on the map.
pub fn color_at(tab: BrowserTab, at: Vec2) -> TestColor {
  point = on_screen(at)
  tab.color_at(css("canvas"), point.x, point.y)
}

pub fn is_green(color: TestColor) -> Bool { color.g > color.r + 10 and color.g > color.b }

pub fn is_cobble(color: TestColor) -> Bool { color.g < color.r < 110 and color.g < color.b }

// Whether a color could be this paint, under some light.
pub fn resembles(color: TestColor, paint: shading.Rgb) -> Bool {
  (seen, wanted) = (shading.vec3(F32(color.r), F32(color.g), F32(color.b)), paint.to_srgb())
  likeness =
    seen.normalize_or_zero().dot(shading.vec3(wanted.r, wanted.g, wanted.b).normalize_or_zero())
  seen.length() > 130 and likeness > 0.985
}

pub fn is_gold(color: TestColor) -> Bool { color.r > 170 and color.g > 120 and color.b < 100 }

pub fn is_blue(color: TestColor) -> Bool { color.b > 180 and color.r < 110 }

// Whether the first cupcake on a stall's counter, which has pink icing, is in the picture.
pub fn shows_cakes(tab: BrowserTab, gate: GateId) -> Bool {
  resembles(color_at(tab, gates.stall_position(gate) - vec2(4, 3.25)), gates.icing(0))
}
