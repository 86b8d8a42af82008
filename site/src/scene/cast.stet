// The figures that mingle. They're drawn together from the back of the map to the front, so that
// any of them can pass behind any other. Scenery has shaders of its own, which keeps this one
// small.
import shading { Rgb, Vec2, vec2 }
import ../rules/paths { Side }
import ./balloons
import ./brush { Brush }
import ./figures { Figure, Subject }
import ./gates
import ./guests
import ./hedges
import ./signposts { Mark }
import ./thoughts
import ./townsfolk { Person }
import ./troupes

pub type Role =
  | person(Person)
  | cupcake(icing: Rgb)
  | rain_cloud
  | balloon
  | arch(color: Rgb)
  | signpost(row_width: F32)
  | bush(variety: F32)
  | flag(Side)
  | mark(Mark)
  | spark
  | coin(spin: F32)

pub type Actor = Figure<Role>

pub Role is Subject {
  fn reach(self) -> Vec2 {
    match self {
      :person(_) => vec2(1.6, 5)
      :rain_cloud => vec2(1.5, 2.5)
      :balloon => vec2(2.6, 6.9)
      :bush(_) => vec2(2.4, 4.6)
      :flag(_) => vec2(3.2, 4.6)
      :arch(_) => vec2(5.3, 8.6)
      :signpost(row_width) => vec2(row_width / 2 + 1.5, 7.8)
      :cupcake(_) | :mark(_) | :spark | :coin(_) => vec2(1.5, 1.7)
    }
  }

  fn paint(self, edit brush: Brush, at: Vec2) {
    match self {
      :person(person) => person.paint(edit brush, at)
      :cupcake(icing) => gates.paint_cupcake(edit brush, at, icing)
      :rain_cloud => guests.paint_rain_cloud(edit brush, at)
      :balloon => balloons.paint(edit brush, at)
      :arch(color) => gates.paint_arch(edit brush, at, color)
      :signpost(row_width) => signposts.paint_post(edit brush, at, row_width)
      :bush(variety) => hedges.paint_bush(edit brush, at, variety)
      :flag(side) => troupes.paint_flag(edit brush, at, side)
      :mark(mark) => signposts.paint_mark(edit brush, at, mark)
      :spark => thoughts.paint_spark(edit brush, at)
      :coin(spin) => thoughts.paint_coin(edit brush, at, spin)
    }
  }
}
