// What the viewer is in the middle of doing. Cakes can be dragged from one stall to another, or
// picked up with one press and put down with the next, which also works from a keyboard.
import shading { Vec2 }
import ./play
import ./rules/paths { ForkId, GateId }
import ./rules/runs { RunId }
import ./scene/gates { Tray }

pub table Tool | label: Str | advice: Str {
  cakes        | "Cakes"    | "Drag the cakes to another stall. Those already on the road keep their old hints."
  hedges       | "Hedges"   | "Press a corner to hide everyone who turns round it. Hedge both for pure hunches."
  decoys       | "Decoys"   | "Press a lane to plant three decoys, who keep marching down it whatever they see."
}

pub var tool = Tool.cakes

// The fork whose turns are charted.
pub var watched: ForkId = 0

// A stall's cakes in one run. They may be eaten, or another run may start, while they're in hand.
data Pile { run: RunId, gate: GateId }

fn pile_at(gate: GateId) -> Pile? {
  if play.evening.cakes.stalls[gate] > 0 { Pile { run: play.visit.run, gate } } else { none }
}

// The gate that a pile is behind, if it's still there.
fn gate_of(held: Pile?) -> GateId? {
  pile = try held
  if pile_at(pile.gate) == pile { pile.gate } else { none }
}

var pointer = Vec2.zero()
var dragged_pile: Pile? = none
var picked_pile: Pile? = none
pub live dragged = gate_of(@dragged_pile)
pub live picked = gate_of(@picked_pile)

// The cakes go on being handed out at their old stall until they're put down.
pub live tray: Tray? = (if @dragged is none { @picked } else { @dragged }).map(gate => Tray {
  at: @pointer,
  stock: play.evening.cakes.stalls[gate],
})

pub fn pick_up(tool_wanted: Tool) {
  @tool = tool_wanted
  let_go()
}

pub fn watch(fork: ForkId) { @watched = fork }

pub fn point(at: Vec2) { @pointer = at }

pub fn start_drag(gate: GateId) {
  @pointer = gates.stall_position(gate)
  @dragged_pile = pile_at(gate)
}

// `at` is none if the drag didn't end on the map.
pub fn end_drag(at: Vec2?) {
  from = gate_of(@dragged_pile.take()) else return
  to = if at is some(point) { gates.gate_under(point) } else { none }

  // One that ends where it began is only a press, and its click comes next.
  if to == from { return }
  let_go()
  if to is some(gate) { play.move_cakes(from, gate) }
}

pub fn press_stall(gate: GateId) {
  if gate_of(@picked_pile.take()) is some(from) {
    play.move_cakes(from, gate)
  } else {
    @picked_pile = pile_at(gate)
    @pointer = gates.stall_position(gate)
  }
}

// With no move to take back, even the cakes in hand stay there.
pub fn undo() {
  if not play.evening.cakes.can_undo() { return }
  let_go()
  play.undo_move()
}

pub fn let_go() { (@dragged_pile, @picked_pile) = (none, none) }
