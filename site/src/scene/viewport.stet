// The part of the map that the canvas shows.
import shading { Camera2d, Vec2, clamp, vec2 }

// The whole festival fits in this rectangle.
const middle = vec2(0, 50.5)
const extent = vec2(160, 109)

const closest_zoom: F32 = 5

// `size` is the canvas's, in CSS pixels. At a `zoom` of 1, it shows the whole festival.
pub data Viewport { size: Vec2 = extent, zoom: F32 = 1, center: Vec2 = middle }

pub fn Viewport.pixels_per_unit(self) -> F32 { min(@size.x / extent.x, @size.y / extent.y) * @zoom }

pub fn Viewport.camera(self) -> Camera2d {
  shown = @size / @pixels_per_unit()
  Camera2d { top_left: @center - shown / 2, size: shown }
}

pub fn Viewport.to_screen(self, at: Vec2) -> Vec2 { (at - @camera().top_left) * @pixels_per_unit() }

pub fn Viewport.to_map(self, at: Vec2) -> Vec2 { @camera().top_left + at / @pixels_per_unit() }

// Zooms by `scale`, and moves what was at one point of the screen to another. The view can't
// wander off, and comes back to the whole festival as it zooms out.
pub fn Viewport.drag(edit self, from: Vec2, to: Vec2, scale: F32) {
  held = @to_map(from)
  @zoom = clamp(@zoom * scale, 1, closest_zoom)
  away = @center + held - @to_map(to) - middle
  slack = extent * ((1 - 1 / @zoom) / 2)
  @center = middle + vec2(clamp(away.x, -slack.x, slack.x), clamp(away.y, -slack.y, slack.y))
}
