// Puts the picture together, from the ground up. It's drawn afresh from the festival for each
// frame, and nothing in this folder can change the festival.
import browser
import gpu
import graphics { Frame, RenderPass, Texture }
import shading { Camera2d, Rgb, Vec2 }
import ../rules/festival { Festival }
import ../rules/forks { ticks_per_second }
import ./cast { Actor }
import ./crowd
import ./figures { Figure, Subject }
import ./finale
import ./footprints { Print }
import ./gates { Tray }
import ./ground
import ./guests
import ./hedges { Growth }
import ./light { Pool, Spark }
import ./scenery
import ./signposts
import ./thoughts
import ./troupes
import ./viewport { Viewport }

// All that the picture keeps from one frame to the next.
pub type Painter { lanes: Texture, hedges: Growth = Growth(), brightness: F32 = 1 }

pub fn Painter.new() -> Painter { Painter { lanes: ground.chart_lanes() } }

// These are real seconds, so that hedges grow and the lights come up even during a pause.
pub fn Painter.catch_up(edit self, festival: Festival, is_paused: Bool, seconds: F32) {
  @hedges.follow(festival.setup, seconds)
  change = if finale.is_closing(festival) and not is_paused { -seconds } else { seconds }
  @brightness = shading.clamp(@brightness + change * 1.5, 0.05, 1)
}

// `swayed` has the numbers of the townspeople who carry a balloon. `now` is in ticks.
pub fn Painter.draw(
  self,
  canvas: HTMLCanvasElement,
  viewport: Viewport,
  festival: Festival,
  swayed: Set<Int>,
  now: F32,
  tray: Tray?,
) {
  var frame = Frame.new(canvas)
  camera = viewport.camera()
  (seconds, dark) = (now / F32(ticks_per_second), light.darkness(now))
  lighting = render_lighting(edit frame, camera, light.pools(festival.cakes), dark)
  stage = Stage { camera, lighting, blur: 0.7 * camera.size.y / F32(frame.height), seconds }
  frame.render_to_screen(shading.black, (edit pass) => {
    pass.camera = camera
    stage.draw_ground(edit pass, @lanes)
    stage.draw_prints(edit pass, footprints.prints(festival, now))
    stage.draw_figures(edit pass, gates.wall)
    stage.draw_figures(edit pass, scenery.trees)
    stage.draw_figures(edit pass, scenery.houses)
    stage.draw_figures(edit pass, [scenery.big_wheel])
    stage.draw_figures(edit pass, gates.stalls(festival.cakes))
    stage.draw_figures(edit pass, actors(festival, swayed, now) + @hedges.actors())
    if tray is some(carried) { stage.draw_figures(edit pass, carried.actors()) }
    stage.draw_sparks(edit pass, light.festoons(seconds) + light.fireflies(seconds, dark))
    stage.draw_sparks(edit pass, finale.fireworks(festival, now))
    dim(edit pass, @brightness)
  })
}

fn actors(festival: Festival, swayed: Set<Int>, now: F32) -> List<Actor> {
  var found = gates.actors(festival.cakes)
  found.append(signposts.actors(festival))
  found.append(crowd.actors(festival, swayed, now))
  found.append(guests.actors(festival, swayed, now))
  found.append(troupes.actors(festival, now))
  found.append(thoughts.actors(festival, now))
  found
}

fn dim(edit pass: RenderPass, brightness: F32) {
  if brightness < 1 {
    pass.fill_with_alpha(:alpha, _ => shading.black.with_alpha(1 - brightness))
  }
}

// How much light falls on each part of the picture. It changes gently, so a small texture will do.
fn render_lighting(edit frame: Frame, camera: Camera2d, pools: [Pool], dark: F32) -> Texture {
  frame.render_to_texture(256, 160, shading.transparent, (edit pass) => {
    pass.camera = camera
    pass.fill(pixel => light.daylight(pixel.position_2d(), dark))
    pass.draw_quads(
      gpu.Buffer.of(pools),
      :add,
      pool => pool.quad(),
      (pixel, pool) => pool.color_at(pixel.position_2d()) * (0.55 + 0.45 * dark),
    )
  })
}

// What every layer of one frame shares. `blur` is about the width of a pixel.
data Stage { camera: Camera2d, lighting: Texture, blur: F32, seconds: F32 }

fn Stage.light_at(self, at: Vec2) -> Rgb {
  @lighting.sample((at - @camera.top_left) / @camera.size).rgb()
}

fn Stage.draw_ground(self, edit pass: RenderPass, lanes: Texture) {
  pass.fill(
    pixel => ground.color_at(pixel.position_2d(), lanes, @blur) * @light_at(pixel.position_2d())
  )
}

fn Stage.draw_prints(self, edit pass: RenderPass, prints: [Print]) {
  pass.draw_quads(
    gpu.Buffer.of(prints),
    :premultiplied,
    print => print.quad(),
    (pixel, print) => print.color_at(pixel.position_2d(), @blur),
  )
}

fn Stage.draw_figures<S: Subject + Plain>(self, edit pass: RenderPass, figures: [Figure<S>]) {
  back_to_front =
    figures.filter(figure => figure.is_within(@camera)).sorted_by(figure => figure.at.y)
  pass.draw_quads(
    gpu.Buffer.of(back_to_front),
    :premultiplied,
    figure => figure.quad(),
    (pixel, figure) => {
      at = pixel.position_2d()
      figure.color_at(at, @light_at(at), @blur, @seconds)
    },
  )
}

fn Stage.draw_sparks(self, edit pass: RenderPass, sparks: [Spark]) {
  pass.draw_quads(
    gpu.Buffer.of(sparks),
    :add,
    spark => spark.quad(),
    (pixel, spark) => spark.color_at(pixel.position_2d(), @blur),
  )
}
