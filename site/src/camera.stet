// Which part of the map is on the screen. The picture and the buttons over it both go by this.
import browser
import shading { Vec2, vec2 }
import extra/gestures { Motion }
import ./scene/viewport { Viewport }

pub var viewport = Viewport {}
var pointers = gestures.Pointers.new()

// Keeps the view the same size as the canvas, whether or not anything is being drawn on it.
pub fn fit(canvas: HTMLCanvasElement) {
  ResizeObserver(_ => resize(canvas.client_width, canvas.client_height)).observe(canvas)
}

fn resize(width: Int, height: Int) {
  size = vec2(F32(max(width, 1)), F32(max(height, 1)))
  if size != @viewport.size { @viewport.size = size }
}

// The point on the map that's under the pointer.
pub fn point_of(event: PointerEvent) -> Vec2 { @viewport.to_map(vec2(F32(event.x), F32(event.y))) }

pub fn press(event: PointerEvent) { @pointers.press(event) }

pub fn is_pinching() -> Bool { @pointers.count() > 1 }

pub fn move(event: PointerEvent, holds_still: Bool) {
  if @pointers.move(event) is some(motion) and not holds_still { follow(motion) }
}

pub fn lift(event: PointerEvent) { @pointers.lift(event) }

pub fn turn_wheel(event: PointerEvent) { follow(gestures.wheel(event, always_zooms: true)) }

pub fn press_key(key: KeyEvent) {
  motion = gestures.key(key, F64(@viewport.size.x), F64(@viewport.size.y)) else return
  key.prevent_default()
  follow(motion)
}

fn follow(motion: Motion) {
  to = vec2(F32(motion.x), F32(motion.y))
  @viewport.drag(to - vec2(F32(motion.dx), F32(motion.dy)), to, F32(motion.scale))
}
