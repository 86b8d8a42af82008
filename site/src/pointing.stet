// What a mouse, a pen or a finger does on the map. It carries cakes, or else it moves the view.
import browser
import shading { Vec2, vec2 }
import ./camera
import ./hand
import ./rules/paths { GateId }

// The page never hears the end of a press that opens the browser's menu, as Ctrl does on a Mac.
fn opens_menu(event: PointerEvent) -> Bool { event.button == 2 or event.ctrl }

pub fn press_meadow(event: PointerEvent) {
  hand.put_back()
  if not opens_menu(event) { camera.press(event) }
}

pub fn press_stall(gate: GateId, event: PointerEvent) {
  if event.button != 0 { return hand.put_back() }
  hand.pointer_down(event.id, gate, in_window(event.client_x, event.client_y))
}

// A pointer's click only repeats a press that has been dealt with. Enter's has a count of 0.
pub fn click_stall(gate: GateId, event: PointerEvent) {
  if event.click_count == 0 { hand.whole_press(gate) }
}

// A finger on a button may be half of a pinch. On a stall, this comes after `press_stall`.
pub fn press_button(event: PointerEvent) {
  if event.touch { camera.press(event) }
  if camera.is_pinching() { hand.put_back() }
}

pub fn move(event: PointerEvent) {
  hand.show_tray_at(camera.point_of(event))
  camera.move(event, holds_still: hand.is_gripping)
}

pub fn lift(event: PointerEvent) {
  hand.pointer_up(event.id, in_window(event.client_x, event.client_y), point_in_sight(event))
}

fn in_window(x: F64, y: F64) -> Vec2 { vec2(F32(x), F32(y)) }

// A finger's events come to the map even when it has slid off it, or onto a panel.
fn point_in_sight(event: PointerEvent) -> Vec2? {
  touched = try document.element_from_point(event.client_x, event.client_y)
  if touched.closest(".map") is none { none } else { camera.point_of(event) }
}

// A mouse that's over a panel, or outside the window, is never heard by the map.
pub fn hear_whole_window() {
  window.on_pointermove(
    event => hand.pointer_move(event.pointer_id, in_window(event.client_x, event.client_y))
  )
  window.on_pointerup(
    event => hand.pointer_up(event.pointer_id, in_window(event.client_x, event.client_y), none)
  )
}
