// The part of the map that the canvas shows.
import shading { Camera2d, Vec2, vec2 }

// The whole festival fits in this rectangle.
const middle = vec2(0, 50.5)
const extent = vec2(160, 109)

// `size` is the canvas's, in CSS pixels.
pub data Viewport { size: Vec2 = extent }

pub fn Viewport.pixels_per_unit(self) -> F32 { min(@size.x / extent.x, @size.y / extent.y) }

pub fn Viewport.camera(self) -> Camera2d {
  shown = @size / @pixels_per_unit()
  Camera2d { top_left: middle - shown / 2, size: shown }
}

pub fn Viewport.to_screen(self, at: Vec2) -> Vec2 { (at - @camera().top_left) * @pixels_per_unit() }

pub fn Viewport.to_map(self, at: Vec2) -> Vec2 { @camera().top_left + at / @pixels_per_unit() }
