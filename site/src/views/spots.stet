// The buttons that lie over the picture, wherever there's something to touch.
import icons { Icon }
import shading { Vec2, vec2 }
import ../camera
import ../hand
import ../map_events
import ../names
import ../play
import ../rules/paths { ForkId, GateId, Side, fork_count, gate_count }
import ../scene/gates
import ../scene/hedges
import ../scene/map
import ../scene/signposts
import ../selection

// `at` is the middle of the button, and `size` is in the map's units too.
view Spot(at: Vec2, size: Vec2, children: view(), ...button) {
  live corner = camera.viewport.to_screen(at - size / 2)
  live pixels = size * camera.viewport.pixels_per_unit()

  <button
    class="plain spot"
    style.left="{@corner.x}px"
    style.top="{@corner.y}px"
    style.width="{@pixels.x}px"
    style.height="{@pixels.y}px"
    ...
  >
    children()
  </button>
}

view Stall(gate: GateId) {
  live stock = play.festival.cakes.stalls[gate]

  <Spot
    at={gates.stall_position(gate) - vec2(0, 6)}
    size={vec2(16, 15)}
    class="stall"
    class.stocked={@stock > 0}
    aria-label="{names.gates[gate]} stall, {@stock.with_noun("cake", "cakes")}"
    aria-pressed={hand.picked == gate}
    on.pointerdown={map_events.down_on_stall(gate, event)}
    on.click={map_events.click_on_stall(gate, event)}
    on.keydown={map_events.key_down_on_stall(gate, event)}
    on.keyup.space={map_events.space_up_on_stall(event)}
    on.contextmenu={map_events.menu_on_stall(event)}
  >
    <span class="sign">
      <span class="name">{names.gates[gate]}</span>
      if @stock > 0 { <b>"{@stock}"</b> }
    </span>
  </Spot>
}

view Signpost(fork: ForkId) {
  <Spot
    at={signposts.position(fork) - vec2(0, signposts.board_height)}
    size={vec2(F32(play.festival.setup.sight) * signposts.mark_spacing + 2.4, 3.8)}
    class="signpost"
    aria-label="Chart the turns at {names.forks[fork]}"
    data-tip="What the next walker sees at {names.forks[fork]}. Press to chart its turns."
    data-tip-side="top"
    aria-pressed={selection.charted_fork == fork}
    on.click={selection.chart_fork(fork)}
  ></Spot>
}

view HedgeCorner(fork: ForkId, side: Side) {
  live is_hedged = play.festival.setup.hedges[fork].hide(side)

  <Spot
    at={hedges.bush_position(fork, side, 2) + vec2(F32(side.sign), 0)}
    size={vec2(7, 7)}
    class="round"
    aria-label="Hedge the {side.name} corner of {names.forks[fork]}"
    aria-pressed={@is_hedged}
    on.click={play.toggle_hedge(fork, side)}
  >
    <Icon name={if @is_hedged { icons.scissors } else { icons.sprout }}/>
  </Spot>
}

view DecoyLane(fork: ForkId, side: Side) {
  live lane = paths.after(fork, side)
  live is_planted = play.festival.setup.has_decoys(fork, side)
  live flag = if side == :left { icons.flag_triangle_left } else { icons.flag_triangle_right }

  <Spot
    at={map.along(@lane, 9 / map.length(@lane))}
    size={vec2(7, 7)}
    class="round"
    aria-label="Send decoys {side.name} at {names.forks[fork]}"
    aria-pressed={@is_planted}
    on.click={play.toggle_decoys(fork, side)}
  >
    <Icon name={if @is_planted { icons.x } else { @flag }}/>
  </Spot>
}

pub view Spots() {
  <div
    class="spots"
    class.carrying={hand.tray is not none}
    class.corners-out={selection.tool is :hedges | :decoys}
    on.pointerdown={map_events.down_on_any_spot(event)}
  >
    for gate in 0..gate_count { <Stall gate={gate}/> }
    // A press on any other button of the map puts the cakes back.
    <div role="presentation" on.pointerdown={hand.put_back()} on.click={hand.put_back()}>
      for fork in 0..fork_count {
        <Signpost fork={fork}/>
        for side in Side.all {
          if selection.tool == :hedges { <HedgeCorner fork={fork} side={side}/> }
          if selection.tool == :decoys { <DecoyLane fork={fork} side={side}/> }
        }
      }
    </div>
  </div>
}
