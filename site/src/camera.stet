// Which part of the map is on the screen. The picture and the buttons over it both go by this.
import shading { Vec2, vec2 }
import ./scene/viewport { Viewport }

pub var viewport = Viewport {}

pub fn resize(width: Int, height: Int) {
  size = vec2(F32(max(width, 1)), F32(max(height, 1)))
  if size != @viewport.size { @viewport.size = size }
}

// The point on the map that's under the pointer.
pub fn point_of(event: PointerEvent) -> Vec2 { @viewport.to_map(vec2(F32(event.x), F32(event.y))) }
