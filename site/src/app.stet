// The page. It keeps hold of a GPU, and has the festival drawn on each frame.
import browser
import gpu
import graphics
import shading { vec2 }
import ./play
import ./scene/picture { Painter }
import ./scene/viewport { Viewport }

var screen: HTMLCanvasElement? = none
var has_gpu: Bool? = none

// A browser may take its GPU away, as after a long sleep, and then have none for a while.
task find_gpu {
  loop {
    @has_gpu = await gpu.start()
    if @has_gpu == true {
      await gpu.lost()
      @has_gpu = none
    }

    await sleep(2s)
  }
}

task animate {
  run while @has_gpu == true and @screen is some(canvas)

  painter = Painter()
  var last_frame = await Window.next_frame()
  loop {
    frame = await Window.next_frame()

    // A hidden tab gets no frames, so the gap is limited.
    play.pass_time(min(frame - last_frame, 100.0) / 1000.0)
    last_frame = frame
    graphics.resize_to_display(canvas)
    viewport = Viewport { size: vec2(F32(canvas.client_width), F32(canvas.client_height)) }
    painter.draw(canvas, viewport, play.evening, play.now)
  }
}

view Page() {
  <main>
    <canvas
      role="img"
      aria-label="A festival at dusk. Lanes from the town fork three times on their way to eight gates."
      on.mount={@screen = element}
    ></canvas>
    <button on.click={play.toggle_pause()}>
      if play.is_paused { "Play" } else { "Pause" }
    </button>
    if @has_gpu == false { <p role="alert">"This page needs a browser with WebGPU."</p> }
  </main>
}
