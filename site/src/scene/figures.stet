// Everything that stands on the ground. Figures are drawn together from the back of the map to the
// front, so that any of them can pass behind any other.
import shading { Quad, Rgb, Rgba, Vec2, vec2 }
import ./brush { Brush }
import ./gates
import ./guests
import ./scenery
import ./signposts
import ./thoughts
import ./townsfolk { Person }

pub type Kind =
  | person(Person)
  | cupcake(icing: Rgb)
  | rain_cloud
  | wall
  | arch(color: Rgb)
  | stall(color: Rgb, is_stocked: Bool)
  | tree(variety: F32)
  | house(variety: F32)
  | big_wheel
  | signpost(row_width: F32)
  | mark(signposts.Mark)
  | spark
  | coin(spin: F32)

// `at` is the point on the ground that it stands on, or is `lift` above.
pub data Figure { at: Vec2, kind: Kind, lift: F32 = 0, scale: F32 = 1, opacity: F32 = 1 }

// How far a figure reaches to either side, and upward.
table reach(kind: Kind) -> Vec2 {
  :person(_)                     => vec2(1.6, 5)
  :cupcake(_)                    => vec2(1, 1.7)
  :rain_cloud                    => vec2(1.5, 2.5)
  :tree(_)                       => vec2(4.9, 10.4)
  :house(_)                      => vec2(5.5, 12.4)
  :big_wheel                     => vec2(12.2, 25.2)
  :signpost(_)                   => vec2(6, 7.8)
  :mark(_) or :spark or :coin(_) => vec2(1.5, 1.5)
  :wall                          => vec2(6, 3.2)
  :arch(_)                       => vec2(5.3, 8.6)
  :stall(_, _)                   => vec2(8, 15.2)
}

// There's room below a figure for its shadow.
const footing: F32 = 1.5

pub fn Figure.quad(self) -> Quad {
  size = vec2(reach(@kind).x * 2, reach(@kind).y + footing) * @scale
  Quad.rectangle(@at + vec2(0, footing * @scale - size.y / 2 - @lift), size, 0)
}

pub fn Figure.is_within(self, camera: shading.Camera2d) -> Bool {
  quad = @quad()
  away = quad.center - camera.top_left - camera.size / 2
  away.x.abs() < camera.size.x / 2 + quad.across.x
    and away.y.abs() < camera.size.y / 2 + quad.down.y
}

pub fn Figure.color_at(self, point: Vec2, light: Rgb, blur: F32, seconds: F32) -> Rgba {
  at = vec2(point.x - @at.x, @at.y - @lift - point.y) / @scale
  var brush = Brush { blur: blur / @scale, light }
  match @kind {
    :person(person) => person.paint(edit brush, at)
    :cupcake(icing) => gates.paint_cupcake(edit brush, at, icing)
    :rain_cloud => guests.paint_rain_cloud(edit brush, at, seconds)
    :tree(variety) => scenery.paint_tree(edit brush, at, variety, seconds)
    :house(variety) => scenery.paint_house(edit brush, at, variety)
    :big_wheel => scenery.paint_big_wheel(edit brush, at, seconds)
    :signpost(row_width) => signposts.paint_post(edit brush, at, row_width)
    :mark(mark) => signposts.paint_mark(edit brush, at, mark)
    :spark => thoughts.paint_spark(edit brush, at)
    :coin(spin) => thoughts.paint_coin(edit brush, at, spin)
    :wall => gates.paint_wall(edit brush, at)
    :arch(color) => gates.paint_arch(edit brush, at, color)
    :stall(color, is_stocked) => gates.paint_stall(edit brush, at, color, is_stocked, seconds)
  }

  brush.paint * @opacity
}
