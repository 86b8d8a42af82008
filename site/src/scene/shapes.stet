// Each shape gives the distance from a point to its outline, which is negative inside it.
import shading { Vec2, abs, saturate, vec2 }

pub fn circle(at: Vec2, x: F32, y: F32, radius: F32) -> F32 { (at - vec2(x, y)).length() - radius }

// A line with round ends.
pub fn line(at: Vec2, from: Vec2, to: Vec2, radius: F32) -> F32 {
  along = saturate((at - from).dot(to - from) / max((to - from).length_squared(), 0.0001))
  (at - from.mix(to, along)).length() - radius
}

// This is exact only near the outline, which is where it matters.
pub fn oval(at: Vec2, x: F32, y: F32, half_width: F32, half_height: F32) -> F32 {
  (((at - vec2(x, y)) / vec2(half_width, half_height)).length() - 1) * min(half_width, half_height)
}

pub fn box(at: Vec2, x: F32, y: F32, half_width: F32, half_height: F32, rounding: F32 = 0) -> F32 {
  beyond = vec2(abs(at.x - x) - half_width + rounding, abs(at.y - y) - half_height + rounding)
  beyond.map(part => max(part, 0)).length() + min(max(beyond.x, beyond.y), 0) - rounding
}

// A shape that's centered on x = 0, and whose half width changes evenly from its bottom to its top.
pub fn taper(at: Vec2, bottom: F32, top: F32, bottom_half: F32, top_half: F32) -> F32 {
  slope = (top_half - bottom_half) / (top - bottom)
  side = (abs(at.x) - bottom_half - slope * (at.y - bottom)) / (1 + slope * slope).sqrt()
  max(side, max(bottom - at.y, at.y - top))
}
