// The things that are only there to be looked at: the woods, the town and the big wheel.
import math { tau }
import shading {
  Rgb, Vec2, abs, cos, direction, floor, fract, noise, random, round, sin, smoothstep, srgb, vec2,
}
import ./brush { Brush }
import ./figures { Figure, Subject }
import ./gates
import ./map { town_y, wall_y }
import ./shapes { box, circle, line, oval, taper }

pub const wheel_at = vec2(0, 64)
pub const wheel_hub: F32 = 14
const wheel_radius: F32 = 10.5

// `variety` runs from 0 to 1, and decides how each one looks.
pub data Tree { variety: F32 }
pub data House { variety: F32 }
pub data BigWheel {}

pub const trees: List<Figure<Tree>> = plant_trees()
pub const houses: List<Figure<House>> = build_town()
pub const big_wheel = Figure { at: wheel_at, subject: BigWheel {} }

fn build_town() -> List<Figure<House>> {
  var built = List<Figure<House>>()
  for k in 0..60 {
    (side, column, row) = (F32(k % 2 * 2 - 1), F32(k / 2 % 10), F32(k / 20))
    at = vec2(side * (9 + column * 10.4 + row * 0.5), town_y + 4 + row * 11 + random(k) * 2.5)
    built.push(Figure {
      at,
      scale: 0.92 + random(k + 99) * 0.16,
      subject: House { variety: random(k + 200) },
    })
  }

  built
}

fn plant_trees() -> List<Figure<Tree>> {
  var planted = List<Figure<Tree>>()
  for k in 0..40 * 24 {
    at = vec2(
      F32(k % 40) * 9 - 180 + random(3 * k) * 8,
      F32(k / 40) * 8 - 50 + random(3 * k + 1) * 7,
    )
    if has_room_for_a_tree(at) {
      planted.push(Figure {
        at,
        scale: 0.75 + random(k + 5000) * 0.4,
        subject: Tree { variety: random(3 * k + 2) },
      })
    }
  }

  planted
}

// No tree may hide a lane, a lawn or a house.
fn has_room_for_a_tree(at: Vec2) -> Bool {
  if at.y < 3 { return true }
  if at.y < wall_y + 14 { return abs(at.x) > 81 and abs(at.y - wall_y) > 4 }
  if at.y > town_y - 5 { return abs(at.x) > 112 }

  crown = at - vec2(0, 5)
  abs(at.x) > 16 and map.lanes.all(points => points.all(point => (point - crown).length() > 15))
}

// A few of the trees are in blossom.
pub Tree is Subject {
  fn reach(self) -> Vec2 { vec2(4.9, 10.4) }

  fn paint(self, edit brush: Brush, at: Vec2) {
    brush.shadow(oval(at, 0.4, 0, 3.4, 0.9), 0.5)
    brush.fill(taper(at, 0, 5, 0.55, 0.3), srgb(0x5c4038))
    leaves = if @variety > 0.86 {
      srgb(0xd98aa8)
    } else {
      srgb(0x246058).mix(srgb(0x5f9c52), @variety)
    }

    swayed = at - vec2(sin(brush.seconds * 0.8 + @variety * 40) * 0.02 * at.y, 0)
    ragged = noise(swayed * 1.3 + vec2(@variety * 90, 0)) * 0.7
    brush.fill(oval(swayed, 0, 5.6, 4.4, 3.4) + ragged, leaves * 0.45)
    brush.fill(oval(swayed, -0.4, 7, 3.6, 3) + ragged, leaves * 0.72)
    brush.fill(oval(swayed, -0.9, 8, 2.3, 1.8) + ragged * 1.3, leaves)
  }
}

pub House is Subject {
  fn reach(self) -> Vec2 { vec2(5.5, 12.4) }

  fn paint(self, edit brush: Brush, at: Vec2) {
    eaves = 5.4 + fract(@variety * 7) * 1.6
    brush.shadow(box(at, 0, 0, 4.8, 0.5), 0.6)
    brush.fill(
      box(at, 0, eaves / 2, 4.3, eaves / 2),
      srgb(0xf0dcc4).mix(srgb(0xd8a4a0), fract(@variety * 13)),
    )
    brush.fill(box(at, 0, 1.4, 0.8, 1.4, 0.3), srgb(0x6a4038))

    pane = vec2(abs(at.x) - 2.5, at.y - 2.9)
    brush.fill(box(pane, 0, 0, 1, 1.15, 0.1), srgb(0x6a4038))
    brush.shine(box(pane.map(abs), 0.42, 0.5, 0.34, 0.42), srgb(0xffd9a0))

    brush.fill(box(at, 2.2 * shading.sign(@variety - 0.5), eaves + 3.6, 0.55, 1.5), srgb(0x8a5a54))
    course = floor(at.y * 1.3)
    tiles = 0.7 + 0.3 * fract(at.y * 1.3) + 0.08 * cos((at.x + course * 0.5) * tau)
    roof = srgb(0xb8504a).mix(srgb(0x66608c), smoothstep(0.5, 0.6, fract(@variety * 29)))
    brush.fill(taper(at, eaves - 0.3, eaves + 4, 5.1, 3.2), roof * tiles)
  }
}

const cabin_count = 10

pub BigWheel is Subject {
  fn reach(self) -> Vec2 { vec2(12.2, 25.2) }

  fn paint(self, edit brush: Brush, at: Vec2) {
    iron = srgb(0xe8dce0)
    brush.shadow(oval(at, 0, 0, 8, 0.9), 0.6)

    // Only the nearest spoke can cover this pixel, and likewise the nearest cabin.
    (from_hub, turned) = (at - vec2(0, wheel_hub), brush.seconds * 0.12)
    spoke = nearest_spoke(from_hub, turned, cabin_count)
    rims = min(abs(from_hub.length() - wheel_radius) - 0.16, abs(from_hub.length() - 6.5) - 0.09)
    brush.fill(min(rims, line(from_hub, Vec2.zero(), spoke * wheel_radius, 0.1)), iron * 0.8)
    bulb = nearest_spoke(from_hub, turned, 3 * cabin_count)
    twinkle = 0.75 + 0.25 * sin(bulb.x * 4 + brush.seconds * 3)
    brush.shine(circle(from_hub - bulb * wheel_radius, 0, 0, 0.28), srgb(0xffe6c0) * twinkle)
    brush.shine(circle(from_hub - bulb * 6.5, 0, 0, 0.2), srgb(0xffa8c8) * twinkle)

    brush.fill(line(vec2(abs(at.x), at.y), vec2(5.5, 0.3), vec2(0, wheel_hub), 0.32), iron)
    brush.fill(box(at, 0, 0.4, 7, 0.5, 0.2), srgb(0x8a5a40))
    brush.fill(circle(from_hub, 0, 0, 1.1), gates.colors[0])

    hook = nearest_spoke(from_hub + vec2(0, 1.3), turned, cabin_count)
    is_even = hook.dot(nearest_spoke(hook, turned, cabin_count / 2)) > 0.9
    paint_cabin(
      edit brush,
      from_hub - hook * wheel_radius,
      if is_even { gates.colors[5] } else { gates.colors[4] },
    )
  }
}

// The direction of whichever of `count` evenly spaced spokes is nearest to a point.
fn nearest_spoke(at: Vec2, turned: F32, count: Int) -> Vec2 {
  gap = tau / F32(count)
  direction(round((at.y.atan2(at.x) - turned) / gap) * gap + turned)
}

fn paint_cabin(edit brush: Brush, at: Vec2, color: Rgb) {
  brush.fill(box(at, 0, -1.5, 1.15, 1.15, 0.7), color)
  brush.shine(box(vec2(abs(at.x), at.y), 0.45, -1.2, 0.34, 0.36, 0.12), srgb(0xffe0b0))
}
