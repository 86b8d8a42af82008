// The cakes in the viewer's hand. They can be dragged from one stall to another, or picked up with
// one press and put down with the next. Only `whole_press` and `pointer_up` can make a move.
import shading { Vec2 }
import ./play
import ./rules/paths { GateId }
import ./rules/runs { RunId }
import ./scene/gates { Tray }

// A stall's cakes in one run. They may be eaten, or another run may start, while they're in hand.
data Pile { run: RunId, gate: GateId }

fn pile_at(gate: GateId) -> Pile? {
  if play.festival.cakes.stalls[gate] > 0 { Pile { run: play.visit.run, gate } } else { none }
}

// A pointer that ever strays further than this from where it went down, in pixels, is dragging.
const press_limit: F32 = 10

// A pointer went down on this gate's stall, at this point of the window.
data Press { pointer: Int, gate: GateId, start: Vec2 }

type Hold = picking_up(Press) | picked_up | putting_down(Press) | dragging(pointer: Int)

// A press is only remembered along with the cakes in hand. So once they've gone, it can do nothing.
data Grip { pile: Pile, hold: Hold }

var latest_grip: Grip? = none
var tray_position = Vec2.zero()

// Nothing is in hand once the pile has gone.
fn if_still_there(latest: Grip?) -> Grip? {
  held = try latest
  if pile_at(held.pile.gate) == held.pile { held } else { none }
}

fn picked_gate(current: Grip?) -> GateId? {
  held = try current
  if held.hold is :picked_up | :putting_down(_) { held.pile.gate } else { none }
}

live grip = if_still_there(@latest_grip)

// The stall whose cakes the next press will put down.
pub live picked = picked_gate(@grip)

// Whether a pointer is down with cakes under it.
pub live is_gripping = @grip is some(held) and held.hold != :picked_up

// The cakes go on being handed out at their old stall until they're put down.
pub live tray: Tray? =
  @grip.map(held => Tray { at: @tray_position, stock: play.festival.cakes.stalls[held.pile.gate] })

pub fn show_tray_at(at: Vec2) { @tray_position = at }

fn grasp(gate: GateId, hold: Hold) {
  @latest_grip = pile_at(gate).map(pile => Grip { pile, hold })
}

fn put_down(from: GateId, to: GateId?) {
  put_back()
  if to is some(gate) { play.move_cakes(from, gate) }
}

// A whole press at once, as a keyboard makes.
pub fn whole_press(gate: GateId) {
  claim play.move_cakes.calls.size <= 1
  claim if play.move_cakes called { @grip is none }

  show_tray_at(gates.stall_position(gate))
  if @picked is some(from) { put_down(from, gate) } else { grasp(gate, :picked_up) }
}

// A pointer has gone down on a stall. It's too soon to tell a press from a drag.
pub fn pointer_down(pointer: Int, gate: GateId, start: Vec2) {
  show_tray_at(gates.stall_position(gate))
  press = Press { pointer, gate, start }
  if @picked is some(from) {
    grasp(from, :putting_down(press))
  } else {
    grasp(gate, :picking_up(press))
  }
}

// A drag takes the cakes of the stall that it began on, and any that were picked up go back.
pub fn pointer_move(pointer: Int, in_window: Vec2) {
  claim if old @grip is none { @grip is none }

  held = @grip else return
  press = match held.hold {
    :picking_up(begun) | :putting_down(begun) => begun
    else => return
  }

  if press.pointer == pointer and (in_window - press.start).length() > press_limit {
    grasp(press.gate, :dragging(pointer))
  }
}

// `on_map` is none if the pointer isn't over the map.
pub fn pointer_up(pointer: Int, in_window: Vec2, on_map: Vec2?) {
  claim play.move_cakes.calls.size <= 1
  claim if play.move_cakes called { @grip is none }
  claim if old @grip is none { @grip is none and play.move_cakes never called }
  claim if old @grip is some(held) and held.hold == :dragging(pointer) { @grip is none }

  pointer_move(pointer, in_window)
  held = @grip else return
  from = held.pile.gate
  match held.hold {
    :picking_up(press) if press.pointer == pointer => grasp(from, :picked_up)
    :putting_down(press) if press.pointer == pointer => put_down(from, press.gate)
    :dragging(dragger) if dragger == pointer =>
      put_down(from, if on_map is some(at) { gates.gate_under(at) } else { none })
    else => {}
  }
}

// With no move to take back, even the cakes in hand stay there.
pub fn undo() {
  if not play.festival.cakes.can_undo() { return }
  put_back()
  play.undo_move()
}

// The cakes never left their stall, so emptying the hand moves nothing.
pub fn put_back() { @latest_grip = none }
