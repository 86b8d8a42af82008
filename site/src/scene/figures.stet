// Everything that stands on the ground. Figures are drawn together from the back of the map to the
// front, so that any of them can pass behind any other.
import shading { Quad, Rgb, Rgba, Vec2, vec2 }
import ./brush { Brush }
import ./townsfolk { Person }

pub type Kind = person(Person)

// `at` is where it touches the ground.
pub data Figure { at: Vec2, kind: Kind, scale: F32 = 1, opacity: F32 = 1 }

// How far a figure reaches to either side, and upward.
table reach(kind: Kind) -> Vec2 { :person(_) => vec2(1.6, 5) }

// There's room below a figure for its shadow.
const footing: F32 = 1.5

pub fn Figure.quad(self) -> Quad {
  size = vec2(reach(@kind).x * 2, reach(@kind).y + footing) * @scale
  Quad.rectangle(@at + vec2(0, footing * @scale - size.y / 2), size, 0)
}

pub fn Figure.color_at(self, point: Vec2, light: Rgb, blur: F32) -> Rgba {
  at = (point - @at) * vec2(1, -1) / @scale
  var brush = Brush { blur: blur / @scale, light }
  match @kind {
    :person(person) => person.paint(edit brush, at)
  }

  brush.paint * @opacity
}
