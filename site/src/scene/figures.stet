// A figure is anything that stands on the ground. Each is cut out of a quad by a shader, with the
// origin at its feet and y going up.
import shading { Camera2d, Quad, Rgb, Rgba, Vec2, vec2 }
import ./brush { Brush }

pub trait Subject {
  // How far it reaches to either side, and upward.
  reach(self) -> Vec2
  paint(self, edit brush: Brush, at: Vec2)
}

// `at` is the point on the ground that it stands on, or is `lift` above.
pub data Figure<S> { at: Vec2, subject: S, lift: F32 = 0, scale: F32 = 1, opacity: F32 = 1 }

// There's room below a figure for its shadow.
const footing: F32 = 1.5

pub fn Figure.quad<S: Subject>(self) -> Quad {
  reach = @subject.reach()
  size = vec2(reach.x * 2, reach.y + footing) * @scale
  Quad.rectangle(@at + vec2(0, footing * @scale - size.y / 2 - @lift), size, 0)
}

pub fn Figure.is_within<S: Subject>(self, camera: Camera2d) -> Bool {
  quad = @quad()
  away = quad.center - camera.top_left - camera.size / 2
  away.x.abs() < camera.size.x / 2 + quad.across.x
    and away.y.abs() < camera.size.y / 2 + quad.down.y
}

pub fn Figure.color_at<S: Subject>(self, point: Vec2, light: Rgb, blur: F32, seconds: F32) -> Rgba {
  var brush = Brush { blur: blur / @scale, light, seconds }
  @subject.paint(edit brush, vec2(point.x - @at.x, @at.y - @lift - point.y) / @scale)
  brush.paint * @opacity
}
