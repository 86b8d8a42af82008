// The meadow, and the cobbled lanes that cross it.
import gpu
import graphics { Texture }
import shading { Camera2d, Quad, Rgb, Vec2, floor, fract, gray, noise, sin, smoothstep, srgb, vec2 }
import ./map { lane_radius }
import ./shapes

// The chart says how near each point in this area is to a lane, as far out as `reach`.
const charted = Camera2d { top_left: vec2(-96, -8), size: vec2(192, 128) }
const reach: F32 = 6

data Stretch { from: Vec2, to: Vec2 }

// The lanes never move, so they're drawn once. A distance stays sharp however far it's enlarged.
pub fn chart_lanes() -> Texture {
  var stretches: List<Stretch> = [Stretch { from: map.position(0), to: vec2(0, 130) }]
  for points in map.lanes {
    for k in 1..points.size {
      stretches.push(Stretch { from: points[k - 1], to: points[k] })
    }
  }

  graphics.create_texture_by_drawing(
    768,
    512,
    shading.transparent,
    format: :r16_float,
    sampler: graphics.Sampler { repeats: false, mipmaps: false },
    (edit pass) => {
      pass.camera = charted
      pass.draw_quads(
        gpu.Buffer.of(stretches),
        :max,
        stretch => Quad.stroke(stretch.from, stretch.to, reach),
        (pixel, stretch) => gray(-shapes.line(pixel.position_2d(), stretch.from, stretch.to, reach))
          .opaque(),
      )
    },
  )
}

// `blur` is the width of a pixel.
pub fn color_at(at: Vec2, chart: Texture, blur: F32) -> Rgb {
  from_middle = reach - chart.sample((at - charted.top_left) / charted.size).r
  outside = from_middle - lane_radius + (noise(at * 1.1) - 0.5) * 0.3
  verge = with_daisies(grass(at), at, blur) * (0.72 + 0.28 * smoothstep(0.2, 1.8, outside))
  verge
    .mix(srgb(0x8d7f86), smoothstep(blur, -blur, outside - 0.35))
    .mix(cobbles(at), smoothstep(blur, -blur, outside))
}

fn grass(at: Vec2) -> Rgb {
  patches = noise(at * 0.07) * 0.65 + noise(at * 0.23) * 0.35
  mown = smoothstep(-0.25, 0.25, sin((at.x + at.y * 0.6) * 0.42))
  blades = noise(at * vec2(3.2, 1.3))
  srgb(0x2f6f58).mix(srgb(0x4a8c5c), smoothstep(0.1, 0.95, patches))
    * (0.86 + mown * 0.1 + blades * 0.16)
}

// Each cell of a grid may hold one flower, and they grow in drifts.
fn with_daisies(under: Rgb, at: Vec2, blur: F32) -> Rgb {
  cell = (at / 1.7).map(floor)
  luck = noise(cell * 13)
  if luck + noise(cell * 0.16) * 0.8 < 1.42 { return under }

  middle = (cell + vec2(0.2, 0.2) + vec2(fract(luck * 37), fract(luck * 91)) * 0.6) * 1.7
  petals = if fract(luck * 211) < 0.6 { srgb(0xe8ecd8) } else { srgb(0xf0a0c0) }
  under.mix(petals, smoothstep(blur, -blur, (at - middle).length() - 0.2) * 0.8)
}

// The stones are dark and even, so that footprints stand out on them.
fn cobbles(at: Vec2) -> Rgb {
  row = floor(at.y * 1.25)
  across = at.x * 0.9 + row * 0.5
  in_stone = vec2(fract(across) - 0.5, fract(at.y * 1.25) - 0.5)
  joint = smoothstep(0.03, 0.07, in_stone.x.powi(4) + in_stone.y.powi(4))
  srgb(0x463b52) * (0.85 + noise(vec2(floor(across), row) * 7.3) * 0.3 - joint * 0.25)
}
