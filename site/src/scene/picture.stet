// Puts the picture together, from the ground up. It's drawn afresh from the festival for each
// frame, and nothing in this folder can change the festival.
import browser
import gpu
import graphics { Frame, RenderPass, Texture }
import shading { Camera2d, Rgb, Vec2 }
import ../rules/festival { Festival }
import ../rules/forks { ticks_per_second }
import ./crowd
import ./figures { Figure }
import ./footprints
import ./gates
import ./ground
import ./guests
import ./light { Pool, Spark }
import ./scenery
import ./signposts
import ./thoughts
import ./viewport { Viewport }

// The things that are made once for each GPU.
pub type Painter { lanes: Texture }

pub fn Painter.new() -> Painter { Painter { lanes: ground.chart_lanes() } }

// `now` is in ticks.
pub fn Painter.draw(
  self,
  canvas: HTMLCanvasElement,
  viewport: Viewport,
  evening: Festival,
  now: F32,
) {
  var frame = Frame.new(canvas)
  camera = viewport.camera()
  blur = 0.7 * camera.size.y / F32(frame.height)
  (seconds, dark) = (now / F32(ticks_per_second), light.darkness(now))
  lighting = render_lighting(edit frame, camera, light.pools(evening.cakes), dark)
  frame.render_to_screen(shading.black, (edit pass) => {
    pass.camera = camera
    pass.fill(
      pixel => ground.color_at(pixel.position_2d(), @lanes, blur)
        * pixel.sample(lighting, pixel.uv).rgb()
    )
    pass.draw_quads(
      gpu.Buffer.of(footprints.prints(evening, now)),
      :premultiplied,
      print => print.quad(),
      (pixel, print) => print.color_at(pixel.position_2d(), blur),
    )
    pass.draw_quads(
      gpu.Buffer.of(figures_in(camera, evening, now)),
      :premultiplied,
      figure => figure.quad(),
      (pixel, figure) => {
        at = pixel.position_2d()
        figure.color_at(
          at,
          lighting.sample((at - camera.top_left) / camera.size).rgb(),
          blur,
          seconds,
        )
      },
    )
    pass.draw_quads(
      gpu.Buffer.of(light.festoons(seconds) + light.fireflies(seconds, dark)),
      :add,
      spark => spark.quad(),
      (pixel, spark) => spark.color_at(pixel.position_2d(), blur),
    )
  })
}

// How much light falls on each part of the picture. It changes gently, so a small texture will do.
fn render_lighting(edit frame: Frame, camera: Camera2d, pools: [Pool], dark: F32) -> Texture {
  frame.render_to_texture(256, 160, shading.transparent, (edit pass) => {
    pass.camera = camera
    pass.fill(pixel => light.daylight(pixel.position_2d(), dark))
    pass.draw_quads(
      gpu.Buffer.of(pools),
      :add,
      pool => pool.quad(),
      (pixel, pool) => pool.color_at(pixel.position_2d()) * (0.55 + 0.45 * dark),
    )
  })
}

// The figures that the camera can see, from back to front.
fn figures_in(camera: Camera2d, evening: Festival, now: F32) -> List<Figure> {
  var found = scenery.all + gates.figures(evening.cakes)
  found.append(crowd.figures(evening, now))
  found.append(guests.figures(evening, now))
  found.append(signposts.figures(evening))
  found.append(thoughts.figures(evening, now))
  found.retain(figure => figure.is_within(camera))
  found.sort_by(figure => figure.at.y)
  found
}
