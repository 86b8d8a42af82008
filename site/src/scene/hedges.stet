// The hedges that the viewer plants on corners, and how they spring up and die back.
import shading { Vec2, noise, random, saturate, smoothstep, srgb, vec2 }
import ../rules/paths { ForkId, Side, fork_count, place_count }
import ../rules/setup { Setup }
import ./brush { Brush }
import ./cast { Actor }
import ./map
import ./shapes { box, oval }

const bushes_per_hedge = 7
const seconds_to_grow: F32 = 0.6

// A hedge runs beside the lane that it hides, on the side that faces the people coming up.
pub fn bush_position(fork: ForkId, side: Side, bush: Int) -> Vec2 {
  lane = paths.after(fork, side)
  progress = (1.5 + F32(bush) * 1.9) / map.length(lane)
  outward = map.heading(lane, progress).perpendicular() * F32(side.sign)
  map.along(lane, progress)
    + outward * (map.lane_radius + 1.6)
    + vec2(F32(side.sign) * smoothstep(2, 0, F32(bush)), 0)
}

// How tall the hedge beside each lane is, from 0 to 1. The rules don't wait for it to grow.
pub type Growth { heights: List<F32> = List.filled(place_count, 0.0) }

pub fn Growth.new() -> Growth { Growth {} }

pub fn Growth.follow(edit self, setup: Setup, seconds: F32) {
  for fork in 0..fork_count {
    for side in Side.all {
      edit height = @heights[paths.after(fork, side)]
      change = seconds / seconds_to_grow
      height =
        saturate(if setup.hedges[fork].hide(side) { height + change } else { height - change })
    }
  }
}

pub fn Growth.actors(self) -> List<Actor> {
  var bushes = List<Actor>()
  for fork in 0..fork_count {
    for side in Side.all {
      for bush in 0..bushes_per_hedge {
        // They come up one after another, starting at the corner.
        scale = smoothstep(0, 0.4, @heights[paths.after(fork, side)] - F32(bush) * 0.09)
        if scale == 0 { continue }
        bushes.push(Actor {
          at: bush_position(fork, side, bush),
          scale,
          subject: :bush(random(bush)),
        })
      }
    }
  }

  bushes
}

pub fn paint_bush(edit brush: Brush, at: Vec2, variety: F32) {
  brush.light = brush.light.mix(shading.white, 0.3)
  brush.shadow(oval(at, 0, 0, 2, 0.7), 0.4)
  leaves = noise(at * 2.6 + vec2(variety * 50, 0))
  outline = box(at, 0, 2.1, 1.7, 2.3, 1.2) + leaves * 0.35
  green = srgb(0x1c5c34).mix(srgb(0x7cd060), smoothstep(0.8, 5.2, at.y + leaves * 1.6 - 0.8))
  brush.fill(outline, green)
  brush.fill(max(outline + 0.3, (0.88 - leaves) * 0.5), srgb(0xffe8f0))
}
