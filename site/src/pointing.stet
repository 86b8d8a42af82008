// What a mouse, a pen or a finger does on the map. It carries cakes, or else it moves the view.
import browser
import shading { Vec2 }
import ./camera
import ./hand
import ./rules/paths { GateId }

// The pointer that last pressed a stall, which is the only one that can drag its cakes.
var dragger = 0

// The page never hears the end of a press that opens the browser's menu, as Ctrl does on a Mac.
fn opens_menu(event: PointerEvent) -> Bool { event.button == 2 or event.ctrl }

pub fn press_meadow(event: PointerEvent) {
  hand.let_go()
  if not opens_menu(event) { camera.press(event) }
}

pub fn press_stall(gate: GateId, event: PointerEvent) {
  if opens_menu(event) { return }
  @dragger = event.id
  hand.start_drag(gate)
}

// A finger on a button may be half of a pinch. On a stall, this comes after `press_stall`.
pub fn press_button(event: PointerEvent) {
  if event.touch { camera.press(event) }
  if camera.is_pinching() { hand.let_go() }
}

pub fn move(event: PointerEvent) {
  hand.point(camera.point_of(event))
  camera.move(event, holds_still: hand.dragged is not none)
}

pub fn lift(event: PointerEvent) {
  if event.id == @dragger { hand.end_drag(point_in_sight(event)) }
}

// A finger's events come to the map even when it has slid off it, or onto a panel.
fn point_in_sight(event: PointerEvent) -> Vec2? {
  touched = try document.element_from_point(event.client_x, event.client_y)
  if touched.closest(".map") is none { none } else { camera.point_of(event) }
}

// A mouse that's let go over a panel, or outside the window, is never heard by the map.
pub fn hear_every_release() {
  window.on_pointerup(event => if event.pointer_id == @dragger { hand.end_drag(none) })
}
