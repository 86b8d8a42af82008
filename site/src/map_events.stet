// What the browser's events on the map mean for the cakes in hand, and for the camera. The views
// pass them on, and hand.stet has the rules.
import browser
import shading { Vec2, vec2 }
import ./camera
import ./hand
import ./rules/paths { GateId }

const main_button = 0
const right_button = 2

// A pointer goes down

pub fn down_on_meadow(event: PointerEvent) {
  hand.put_back()
  if not may_open_menu(event) { camera.press(event) }
}

// A mouse's other buttons only put cakes back.
pub fn down_on_stall(gate: GateId, event: PointerEvent) {
  if event.button != main_button { return hand.put_back() }
  hand.pointer_down(event.id, gate, in_window(event.client_x, event.client_y))
}

// A finger on any of the map's buttons may be half of a pinch. On a stall this comes after
// `down_on_stall`, so it puts back what that has just taken.
pub fn down_on_any_spot(event: PointerEvent) {
  if event.touch { camera.press(event) }
  if camera.is_pinching() { hand.put_back() }
}

// A pointer moves, and comes up

pub fn move_over_map(event: PointerEvent) {
  hand.show_tray_at(camera.point_of(event))
  camera.move(event, holds_still: hand.is_gripping)
}

// The hand hears of each move and release just once, and from the window, since the map never hears
// a mouse that's over a panel or outside the window.
pub fn follow_pointers(map: HTMLElement) {
  window.on_pointermove(
    event => hand.pointer_move(event.pointer_id, in_window(event.client_x, event.client_y))
  )
  window.on_pointerup(
    event => hand.pointer_up(
      event.pointer_id,
      in_window(event.client_x, event.client_y),
      point_on_map(map, event),
    )
  )
}

fn in_window(x: F64, y: F64) -> Vec2 { vec2(F32(x), F32(y)) }

// A finger's events go to whatever it landed on, wherever it has slid since. So the event has to be
// meant for the map, and the map has to be what's in sight there.
fn point_on_map(map: HTMLElement, event: browser.PointerEvent) -> Vec2? {
  if not map.contains(event.target?.as<Node>()) { return none }
  if not map.contains(document.element_from_point(event.client_x, event.client_y)) { return none }
  box = map.get_bounding_client_rect()
  camera.viewport.to_map(vec2(F32(event.client_x - box.left), F32(event.client_y - box.top)))
}

// Keys on a stall

// The browser turns Enter into a click with a count of 0. A pointer's click only repeats a press
// that has been dealt with.
pub fn click_on_stall(gate: GateId, event: PointerEvent) {
  if event.click_count == 0 { hand.whole_press(gate) }
}

// The space bar would click as it came up, by when another key may have emptied the hand. So it
// presses as it goes down, and its click is prevented at both ends.
pub fn key_down_on_stall(gate: GateId, key: KeyEvent) {
  if key.key != " " { return }
  key.prevent_default()
  if not key.repeat { hand.whole_press(gate) }
}

pub fn space_up_on_stall(key: KeyEvent) { key.prevent_default() }

// The browser's menu
//
// Once that's open, the page never hears the mouse come up, so nothing may be left waiting for it.
// The right button opens it, and so does Ctrl, but only on a Mac.

// The camera doesn't start on a press that might open it.
fn may_open_menu(event: PointerEvent) -> Bool { event.button == right_button or event.ctrl }

// The hand waits to hear that it has, since elsewhere a click with Ctrl is a press like any other.
// A finger opens no menu here.
pub fn menu_on_stall(event: PointerEvent) {
  if not event.touch { hand.put_back() }
}
