// The festival's wall, its gates, and the stall behind each gate.
import shading { Rgb, Vec2, abs, cos, floor, fract, noise, sin, smoothstep, srgb, vec2 }
import ../rules/cakes { Cakes }
import ../rules/paths { GateId, gate_count }
import ./brush { Brush }
import ./cast { Actor }
import ./figures { Figure, Subject }
import ./map { gate_spacing, stall_y, wall_y }
import ./shapes { box, circle, line, oval, taper }

pub const colors: [Rgb; gate_count] = [
  srgb(0xe0405a), srgb(0x86b846), srgb(0xa05cc8), srgb(0xf58a55),
  srgb(0x3fb896), srgb(0xf078b0), srgb(0x8a68d8), srgb(0xe85c3c),
]

const cream = srgb(0xfff1dc)
const stone = srgb(0xb3a3a6)
const wood = srgb(0x8a5a40)

pub fn stall_position(gate: GateId) -> Vec2 { vec2(map.gate_x(gate), stall_y) }

// The gate whose stall or lawn is at this point.
pub fn gate_under(at: Vec2) -> GateId? {
  if at.y > wall_y + 3 { return none }
  GateId.of(floor(at.x / gate_spacing).to_int_clamped(-99, 99) + gate_count / 2)
}

// Cakes that the viewer is carrying.
pub data Tray { at: Vec2, stock: Int }

pub fn Tray.actors(self) -> List<Actor> {
  pile(@at + vec2(0, 3), @stock).map(cake => Actor { ..cake, opacity: 0.85 })
}

pub data Wall {}
pub data Stall { color: Rgb, is_stocked: Bool }

// The wall is built of pieces that each fit between two gates, or where a gate would have been.
pub const wall: List<Figure<Wall>> = List
  .filled_by(49, k => k - 24)
  .filter(k => k % 2 == 0 or k.abs() > gate_count)
  .map(k => Figure { at: vec2(F32(k) * gate_spacing / 2, wall_y - 0.1), subject: Wall {} })

pub fn stalls(cakes: Cakes) -> List<Figure<Stall>> {
  List.filled_by(gate_count, gate => Figure {
    at: stall_position(gate),
    subject: Stall { color: colors[gate], is_stocked: cakes.stalls[gate] > 0 },
  })
}

pub fn actors(cakes: Cakes) -> List<Actor> {
  var found = List<Actor>()
  for gate, stock in cakes.stalls {
    found.push(Actor { at: vec2(map.gate_x(gate), wall_y), subject: :arch(colors[gate]) })
    found.extend(pile(stall_position(gate), stock))
  }

  found
}

const cakes_per_cupcake = 5

// A pyramid on the counter, which shrinks from the top as the cakes are handed out.
pub fn pile(at: Vec2, stock: Int) -> List<Actor> {
  var cupcakes = List<Actor>()
  for row in 0..5 {
    for column in 0..6 - row {
      if cupcakes.size * cakes_per_cupcake >= stock { break }
      cupcakes.push(Actor {
        at: at + vec2((F32(column) - F32(5 - row) / 2) * 1.6, 0),
        lift: 2.5 + F32(row) * 1.1,
        subject: :cupcake(icing(cupcakes.size)),
      })
    }
  }

  cupcakes
}

pub fn icing(number: Int) -> Rgb { [srgb(0xff9cc2), srgb(0xfff6e8), srgb(0xffb9a0)][number % 3] }

pub fn paint_cupcake(edit brush: Brush, at: Vec2, topping: Rgb) {
  brush.shine(taper(at, 0, 0.6, 0.45, 0.62), srgb(0xb9733e) * (0.85 + 0.15 * cos(at.x * 22)))
  swirl = min(oval(at, 0, 0.7, 0.76, 0.28), oval(at, 0, 0.98, 0.5, 0.28))
  brush.shine(swirl, topping * (0.5 + at.y * 0.45))
  brush.shine(circle(at, 0, 1.33, 0.18), srgb(0xe0203c))
}

pub Wall is Subject {
  fn reach(self) -> Vec2 { vec2(6, 3.2) }

  fn paint(self, edit brush: Brush, at: Vec2) {
    brush.shadow(box(at, 0, 0, 5.4, 0.6), 0.5)
    course = floor(at.y * 1.2)
    across = at.x * 0.53 + course * 0.5
    mortar = smoothstep(0.36, 0.5, max(abs(fract(across) - 0.5), abs(fract(at.y * 1.2) - 0.5)))
    shade = 0.55 + noise(vec2(floor(across), course) * 5.1) * 0.3 - mortar * 0.22
    brush.fill(box(at, 0, 1.25, 5.7, 1.25), stone * shade)
    brush.fill(box(at, 0, 2.6, 5.7, 0.28), stone)
  }
}

pub fn paint_arch(edit brush: Brush, at: Vec2, color: Rgb) {
  mirrored = vec2(abs(at.x), at.y)
  from_hub = at - vec2(0, 4)
  hoop = max(abs(oval(at, 0, 4, 4, 3.2)) - 0.42, -from_hub.y)
  brush.fill(hoop, color.mix(cream, smoothstep(-0.2, 0.2, cos(from_hub.x.atan2(from_hub.y) * 16))))
  brush.fill(box(mirrored, 4, 2, 0.75, 2.1, 0.15), stone * (0.75 - (mirrored.x - 4) * 0.2))
  brush.fill(box(mirrored, 4, 4.1, 0.95, 0.28, 0.15), stone * 1.15)
  brush.fill(box(at, 0, 7.5, 0.62, 0.75, 0.35), color * 0.5)
  brush.shine(box(at, 0, 7.45, 0.42, 0.52, 0.3), srgb(0xffe6b8))
}

// The lamp inside a stall is lit for as long as it has cakes.
pub Stall is Subject {
  fn reach(self) -> Vec2 { vec2(8, 15.2) }

  fn paint(self, edit brush: Brush, at: Vec2) {
    brush.shadow(box(at, 0, 0, 7, 0.6, 0.5), 0.7)
    folds = 0.85 + 0.15 * cos(at.x * 4)
    inside = box(at, 0, 5, 6.2, 4.5)
    brush.fill(inside, @color.mix(srgb(0x302040), 0.9) * folds)
    if @is_stocked {
      brush.shine(inside, srgb(0xc8683a) * folds, smoothstep(8.5, 0, (at - vec2(0, 5)).length()))
    } else {
      brush.fill(min(oval(at, 0, 3.3, 2.2, 0.22), taper(at, 2.4, 3.3, 0.7, 0.15)), cream * 0.6)
    }

    brush.fill(box(vec2(abs(at.x), at.y), 6.3, 4.6, 0.25, 4.7), wood)
    brush.fill(box(at, 0, 1.2, 6, 1.2), @color * (0.6 * folds))
    brush.fill(
      box(at, 0, 2.2 - abs(sin(at.x * 2.1)) * 0.15, 6.1, 0.3 + abs(sin(at.x * 2.1)) * 0.15),
      cream,
    )
    paint_awning(edit brush, at - vec2(0, 9.3), @color)
  }
}

fn paint_awning(edit brush: Brush, at: Vec2, color: Rgb) {
  flutter =
    vec2(at.x - 1, at.y - 4.9 - sin(at.x * 2.5 - brush.seconds * 5 + color.g * 20) * 0.12 * at.x)
  brush.fill(taper(vec2(flutter.y, flutter.x), -1, 1.2, 0.5, 0), color)
  brush.fill(line(at, vec2(0, 3), vec2(0, 5.4), 0.1), wood)

  // The canvas sags from the pole, and its stripes fan out with it.
  rise = shading.saturate(at.y / 4)
  half_width = 7.2 * (1 - rise).pow(1.35) + 0.1
  stripe = at.x / half_width * 4.5
  cloth = color.mix(cream, smoothstep(-0.15, 0.15, -cos(stripe * 3.14159)))
  scallops = -0.55 - abs(cos(stripe * 3.14159)) * 0.45
  outline = max((abs(at.x) - half_width) * 0.5, max(scallops - at.y, at.y - 4))
  brush.fill(outline, cloth * (if at.y < 0 { 0.72 } else { 0.95 - at.x * 0.025 }))
}
