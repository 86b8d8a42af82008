// Each shape gives the distance from a point to its outline, which is negative inside it.
import shading { Vec2, abs, saturate, vec2 }

pub fn circle(at: Vec2, x: F32, y: F32, radius: F32) -> F32 { (at - vec2(x, y)).length() - radius }

// A line with round ends.
pub fn line(at: Vec2, from: Vec2, to: Vec2, radius: F32) -> F32 {
  along = saturate((at - from).dot(to - from) / max((to - from).length_squared(), 0.0001))
  (at - from.mix(to, along)).length() - radius
}
