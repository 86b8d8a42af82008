// The fading daylight, and the lamps that take over from it.
import shading { Quad, Rgb, Rgba, Vec2, rgb, sin, smoothstep, srgb, vec2 }
import ../rules/cakes { Cakes }
import ../rules/paths { fork_count }
import ./gates
import ./map { gate_spacing, wall_y }
import ./scenery

const flame = rgb(1, 0.62, 0.3)

// How dark it is at this tick, from 0 at sunset to 1 at night.
pub fn darkness(now: F32) -> F32 { smoothstep(-600, 5400, now) }

// The sun sets to the left, so that side stays warm a little longer.
pub fn daylight(at: Vec2, dark: F32) -> Rgb {
  late = dark + at.x * 0.0012
  rgb(1.15, 0.86, 0.62)
    .mix(rgb(0.5, 0.36, 0.5), smoothstep(-0.1, 0.55, late))
    .mix(rgb(0.11, 0.13, 0.3), smoothstep(0.4, 1, late))
}

// The light that a lamp throws on whatever is near it.
pub data Pool { at: Vec2, radius: F32, color: Rgb }

pub fn Pool.quad(self) -> Quad { Quad.square(@at, @radius) }

pub fn Pool.color_at(self, point: Vec2) -> Rgba {
  @color.with_alpha(smoothstep(@radius, 0, (point - @at).length()).powi(2))
}

pub fn pools(cakes: Cakes) -> List<Pool> {
  var found: List<Pool> = [
    Pool { at: scenery.wheel_at - vec2(0, 11), radius: 26, color: rgb(0.7, 0.4, 0.45) },
    Pool { at: vec2(0, map.town_y - 4), radius: 20, color: flame * 0.6 },
  ]

  for house in scenery.houses {
    found.push(Pool { at: house.at, radius: 9, color: flame * 0.5 })
  }

  for fork in 0..fork_count {
    found.push(Pool { at: map.position(fork) - vec2(0, 4), radius: 21, color: flame * 0.8 })
  }

  for gate, stock in cakes.stalls {
    found.push(Pool { at: vec2(map.gate_x(gate), wall_y - 5), radius: 17, color: flame * 0.8 })
    found.push(Pool {
      at: gates.stall_position(gate) - vec2(0, 5),
      radius: 17,
      color: flame * (if stock > 0 { 1.2 } else { 0.35 }),
    })
  }

  found
}

// A point of light that hangs over everything else.
pub data Spark { at: Vec2, radius: F32, color: Rgb }

pub fn Spark.quad(self) -> Quad { Quad.square(@at, @radius * 6) }

pub fn Spark.color_at(self, point: Vec2, blur: F32) -> Rgba {
  distance = (point - @at).length()
  halo = smoothstep(@radius * 6, 0, distance).powi(3) * 0.3
  @color.with_alpha(smoothstep(blur, -blur, distance - @radius) + halo)
}

// Strings of bulbs that sag from each arch to the next.
pub fn festoons(seconds: F32) -> List<Spark> {
  var bulbs = List<Spark>()
  for gate in 0..paths.gate_count - 1 {
    for k in 0..8 {
      along = F32(k) / 7
      at = vec2(
        map.gate_x(gate) + 4 + along * (gate_spacing - 8),
        wall_y - 4.3 + along * (1 - along) * 9,
      )
      twinkle = 0.7 + 0.3 * sin(seconds * 2 + at.x * 0.5)
      bulbs.push(Spark {
        at,
        radius: 0.24,
        color: gates.colors[(gate + k) % 8].mix(flame, 0.3) * (twinkle * 1.3),
      })
    }
  }

  bulbs
}

pub fn fireflies(seconds: F32, dark: F32) -> List<Spark> {
  List.filled_by(90, k => {
    home = vec2(shading.random(k) * 200 - 100, shading.random(k + 100) * 70 + 32)
    phase = seconds * (0.2 + shading.random(k + 200) * 0.2) + F32(k)
    blink = smoothstep(0.2, 1, sin(phase * 3.1)) * smoothstep(0.2, 0.7, dark)
    Spark {
      at: home + vec2(sin(phase) * 5, sin(phase * 1.7) * 2.5),
      radius: 0.14,
      color: srgb(0xc8ffb0) * blink,
    }
  })
}
