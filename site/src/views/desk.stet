// The panel with the title and the viewer's tools.
import icons { Icon }
import ../crier
import ../hand
import ../play
import ../rules/hints { longest_sight }
import ./logbook { LogbookButton }
import ../selection { Tool }

table icon_of(tool: Tool) -> icons.Drawing {
  :cakes  => icons.cake_slice
  :hedges => icons.shrub
  :decoys => icons.flag_triangle_right
}

pub view Desk() {
  live sight = play.festival.setup.sight

  <section class="panel desk" aria-label="Tools">
    <h1>"Everyone Else Went Left"</h1>
    <p class="news">{crier.news(play.festival, earlier: play.visit.earlier)}</p>
    <div class="tools" role="group" aria-label="Tool">
      for tool in Tool.all {
        <button aria-pressed={selection.tool == tool} on.click={selection.choose_tool(tool)}>
          <Icon name={icon_of(tool)}/>{tool.label}
        </button>
      }
    </div>
    <p class="advice">{selection.tool.advice}</p>
    <div class="sight">
      <span>
        if @sight == 0 {
          "Walkers see nobody"
        } else {
          "Walkers see the last {@sight.with_noun("turn", "turns")}"
        }
      </span>
      <input
        type="range"
        aria-label="Turns in sight"
        min="0"
        max={longest_sight}
        value={@sight}
        on.input={play.set_sight(value)}
      />
    </div>
    <footer>
      <button disabled={not play.festival.cakes.can_undo()} on.click={hand.undo()}>
        <Icon name={icons.undo_2}/>"Undo"
      </button>
      <button on.click={play.run_again()}>
        <Icon name={icons.rotate_ccw}/>"Run it again"
      </button>
      <LogbookButton/>
    </footer>
  </section>
}
