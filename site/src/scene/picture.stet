// Puts the picture together, from the ground up. It's drawn afresh from the festival for each
// frame, and nothing in this folder can change the festival.
import browser
import gpu
import graphics { Frame, Texture }
import shading
import ../rules/festival { Festival }
import ./crowd
import ./footprints
import ./gates
import ./ground
import ./guests
import ./viewport { Viewport }

// The things that are made once for each GPU.
pub type Painter { lanes: Texture }

pub fn Painter.new() -> Painter { Painter { lanes: ground.chart_lanes() } }

pub fn Painter.draw(
  self,
  canvas: HTMLCanvasElement,
  viewport: Viewport,
  evening: Festival,
  now: F32,
) {
  frame = Frame.new(canvas)
  camera = viewport.camera()
  blur = 0.7 * camera.size.y / F32(frame.height)
  figures = (
    gates.figures(evening.cakes) + crowd.figures(evening, now) + guests.figures(evening, now)
  ).sorted_by(figure => figure.at.y)
  frame.render_to_screen(shading.black, (edit pass) => {
    pass.camera = camera
    pass.fill(pixel => ground.color_at(pixel.position_2d(), @lanes, blur))
    pass.draw_quads(
      gpu.Buffer.of(footprints.prints(evening, now)),
      :premultiplied,
      print => print.quad(),
      (pixel, print) => print.color_at(pixel.position_2d(), blur),
    )
    pass.draw_quads(
      gpu.Buffer.of(figures),
      :premultiplied,
      figure => figure.quad(),
      (pixel, figure) => figure.color_at(pixel.position_2d(), shading.white, blur, now / 60),
    )
  })
}
