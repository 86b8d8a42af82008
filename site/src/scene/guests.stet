// The people who have come through a gate. They stand about on its lawn, with a cake or without.
import shading { Vec2, abs, sin, smoothstep, vec2 }
import ../rules/festival { Arrival, Festival }
import ../rules/paths { gate_count }
import ./balloons
import ./brush { Brush }
import ./crowd
import ./cast { Actor }
import ./gates
import ./map
import ./shapes { box, circle }
import ./townsfolk { Looks, Person, quirk }

// When a lawn is full, each newcomer takes the spot of whoever has been there longest.
const spots_per_lawn = 24
const ticks_to_settle: F32 = 100
const ticks_to_leave: F32 = 50

pub fn actors(festival: Festival, swayed: Set<Int>, now: F32) -> List<Actor> {
  var found = List<Actor>()
  for gate in 0..gate_count {
    guests = festival.arrivals.filter(arrival => arrival.gate == gate)
    for i, guest in guests {
      crowded_out = if guests.get(i + spots_per_lawn) is some(next) {
        now - F32(next.at)
      } else {
        0
      }

      if crowded_out >= ticks_to_leave { continue }
      opacity = 1 - crowded_out / ticks_to_leave
      add_guest(edit found, guest, swayed.has(guest.walker), spot(guest, i), opacity, now)
    }
  }

  found
}

// The spots are in rows on both sides of the lane, and are taken in a scattered order.
pub fn spot(guest: Arrival, place_in_line: Int) -> Vec2 {
  number = place_in_line * 7 % spots_per_lawn
  (side, column, row) = (number % 2 * 2 - 1, number / 2 % 3, number / 6)
  jostle = vec2(quirk(guest.walker, 7), quirk(guest.walker, 8)) * 0.9
  vec2(map.gate_x(guest.gate), map.stall_y + 4.5)
    + vec2(F32(side) * (3.9 + F32(column) * 1.9 + jostle.x), F32(row) * 2.9 + jostle.y)
}

fn add_guest(
  edit found: List<Actor>,
  guest: Arrival,
  is_swayed: Bool,
  goal: Vec2,
  opacity: F32,
  now: F32,
) {
  waited = now - F32(guest.at)
  start = crowd.on_lane(guest.walker, paths.place_of(guest.gate), 1)
  at = start.mix(goal, smoothstep(0, ticks_to_settle, waited))
  is_moving = waited < ticks_to_settle
  person = Person {
    looks: Looks.of(guest.walker),
    facing: if is_moving {
      shading.sign(goal.x - start.x)
    } else {
      sin(waited * 0.008 + at.y) * 0.7
    },
    stride: if is_moving { waited * 0.19 } else { 0 },
    mood: if guest.has_cake { :delighted } else { :glum },
  }

  hop = if guest.has_cake {
    abs(sin(waited * 0.11)) * (0.15 + smoothstep(400, 0, waited) * 0.8)
  } else {
    0
  }

  scale = crowd.height(guest.walker)
  actor = Actor { at, lift: hop, scale, opacity, subject: :person(person) }
  if is_swayed { found.push(balloons.carried_by(actor)) }
  found.push(actor)
  if guest.has_cake {
    cake = at + vec2(0.95 * scale, 0)
    found.push(Actor {
      at: cake,
      lift: hop + 3.2 * scale,
      scale: 0.8,
      opacity,
      subject: :cupcake(gates.icing(guest.walker)),
    })
  } else if waited < 300 {
    gloom = smoothstep(0, 25, waited) * smoothstep(300, 240, waited)
    found.push(Actor { at, lift: 4.2 * scale, opacity: gloom, subject: :rain_cloud })
  }
}

pub fn paint_rain_cloud(edit brush: Brush, at: Vec2) {
  column = shading.round(at.x / 0.6)
  drop_y = 1 - shading.fract(brush.seconds * 1.6 + column * 0.37) * 1.2
  if abs(column) < 1.5 {
    brush.shine(box(at, column * 0.6, drop_y, 0.07, 0.2), shading.srgb(0xc8d0e0))
  }

  puffs = min(
    box(at, 0, 1.25, 1.25, 0.38, 0.38),
    min(circle(at, -0.3, 1.65, 0.58), circle(at, 0.45, 1.55, 0.45)),
  )
  brush.shine(puffs, shading.srgb(0x8c8ca4) * (0.3 + at.y * 0.5))
}
