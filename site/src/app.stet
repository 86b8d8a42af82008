// The page. It keeps hold of a GPU, and has the festival drawn on each frame.
import browser
import gpu
import graphics
import widgets/dialog { ConfirmDialog }
import widgets/toasts { ToastList }
import widgets/tooltips { Tooltips }
import ./camera
import ./commands
import ./hand
import ./map_events
import ./play
import ./rules/dares { Dare }
import ./rules/festival { Festival }
import ./rules/forks { Fork }
import ./scene/picture { Painter }
import ./trophies
import ./views/desk { Desk }
import ./views/help { Help }
import ./views/ledger { Ledger }
import ./views/spots { Spots }

// Bringing someone to a fork that's made for the purpose would give their hint away.
claim never uses Fork.pass except [Festival.step]

// A dare is only awarded if it's met, and only cleared if the viewer agrees. Nothing else is saved.
claim before trophies.award(dare) { Dare.is_met(dare, _) returned true }
claim before trophies.clear() { dialog.confirm returned true }
claim never uses Storage.set except [trophies.award, trophies.clear]

// Cakes are only moved as a press or a drag ends.
claim never uses play.move_cakes except [hand.whole_press, hand.pointer_up]

var screen: HTMLCanvasElement? = none
var has_gpu: Bool? = none

// A browser may take its GPU away, as after a long sleep, and then have none for a while.
task find_gpu {
  loop {
    @has_gpu = await gpu.start()
    if @has_gpu == true {
      await gpu.lost()
      @has_gpu = none
    }

    await sleep(2s)
  }
}

task animate {
  run while @has_gpu == true and @screen is some(canvas)

  var painter = Painter()
  var last_frame = await Window.next_frame()
  loop {
    frame = await Window.next_frame()
    painter.catch_up(play.festival, play.is_paused, F32((frame - last_frame) / 1000.0))
    last_frame = frame
    graphics.resize_to_display(canvas)
    painter.draw(canvas, camera.viewport, play.festival, play.swayed, play.now, hand.tray)
  }
}

view Page() {
  <main
    class="dark"
    on.keydown={commands.press(event)}
    on.pointerup={camera.lift(event)}
    on.pointercancel={camera.lift(event)}
  >
    <div
      class="map"
      on.mount={map_events.follow_pointers(element)}
      on.pointermove={map_events.move_over_map(event)}
      on.pointercancel={hand.put_back()}
      on.wheel.prevent={camera.turn_wheel(event)}
    >
      // The empty handler makes the canvas follow a drag beyond its edges.
      <canvas
        role="img"
        tabindex="0"
        aria-label="A festival at dusk. Lanes from the town fork three times on their way to eight gates."
        on.mount={
          @screen = element
          camera.fit(element)
        }
        on.keydown={camera.press_key(event)}
        on.pointerdown={map_events.down_on_meadow(event)}
        on.pointermove={}
      ></canvas>
      <Spots/>
      if @has_gpu == false { <p role="alert">"This page needs a browser with WebGPU."</p> }
    </div>
    <Desk/>
    <Ledger/>
    if commands.shows_help { <Help/> }
    <ConfirmDialog/>
    <ToastList/>
    <Tooltips/>
  </main>
}
