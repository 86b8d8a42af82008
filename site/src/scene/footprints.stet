// Footprints, in the color of the choice that brought each walker into a lane. A decoy's hunch
// isn't knowledge, so decoys leave scarlet ones.
import shading { Quad, Rgb, Rgba, Vec2, exp, smoothstep, srgb, vec2 }
import ../rules/festival { Festival, Passage, ticks_to_walk }
import ../rules/forks { ticks_in_view }
import ../rules/hints { Motive }
import ../rules/paths { Place }
import ./crowd
import ./map
import ./shapes { oval }
import ./townsfolk { quirk }
import ./troupes { scarlet }

pub const gold = srgb(0xffc233)
pub const blue = srgb(0x3fa2ff)

const ticks_per_step = 13

// A trail lasts until this many more people have walked over it, so a busy lane shows its last few
// seconds and a quiet one shows the whole run. Decoys only tread out each other's.
const trails_per_lane = 5
const ticks_to_fade = 100

pub data Print { at: Vec2, heading: Vec2, color: Rgb, strength: F32 }

// Someone who had to toss a coin leaves one foot of each color.
table color_of(motive: Motive, is_left_foot: Bool) -> Rgb {
  :hunch     | _     => gold
  :imitation | _     => blue
  :coin_toss | true  => gold
  :coin_toss | false => blue
}

// The oldest come first, so that newer ones are drawn over them.
pub fn prints(festival: Festival, now: F32) -> List<Print> {
  var found = List<Print>()
  for lane in 1..paths.place_count {
    trails = festival.passages.filter(passage => passage.lane() == lane)
    townspeople = trails.filter(passage => not passage.is_decoy)
    var townspeople_ahead = 0
    for i, trail in trails {
      trodden_out = if trail.is_decoy {
        trails.get(i + trails_per_lane)?.at
      } else {
        townspeople.get(townspeople_ahead + trails_per_lane)?.at
      }

      add_trail(edit found, trail, (trodden_out else festival.now) - trail.at, now)
      if not trail.is_decoy { townspeople_ahead += 1 }
    }
  }

  found
}

// Each print begins to fade `lasts` ticks after it's made.
fn add_trail(edit found: List<Print>, trail: Passage, lasts: Int, now: F32) {
  (lane, walked) = (trail.lane(), now - F32(trail.at))
  length = ticks_to_walk(lane)
  if walked > F32(length + lasts + ticks_to_fade) { return }

  for step in 0..length / ticks_per_step {
    made = (F32(step) + quirk(trail.walker, 9)) * F32(ticks_per_step)
    age = walked - made
    strength = smoothstep(F32(lasts + ticks_to_fade), F32(lasts), age)
    if age < 0 or strength == 0 or (trail.is_decoy and made > F32(ticks_in_view)) { continue }

    (progress, is_left_foot) = (made / F32(length), step % 2 == 0)
    heading = map.heading(lane, progress)
    foot = heading.perpendicular() * (if is_left_foot { -0.3 } else { 0.3 })
    found.push(Print {
      at: crowd.on_lane(trail.walker, lane, progress) + foot,
      heading,
      color: if trail.is_decoy { scarlet } else { color_of(trail.choice.motive, is_left_foot) },
      strength: strength * (0.7 + 0.3 * exp(-age / 240)),
    })
  }
}

const glow_radius: F32 = 1.7

pub fn Print.quad(self) -> Quad { Quad.square(@at, glow_radius) }

// A sole and a heel, in a faint glow that runs together with its neighbors' along a busy lane.
pub fn Print.color_at(self, point: Vec2, blur: F32) -> Rgba {
  offset = point - @at
  at = vec2(offset.dot(@heading), offset.cross(@heading))
  shoe = smoothstep(blur, -blur, min(oval(at, 0.16, 0, 0.34, 0.23), oval(at, -0.38, 0, 0.17, 0.18)))
  glow = smoothstep(glow_radius, 0, offset.length()).powi(2) * 0.1
  (@color * (shoe + glow * (1 - shoe))).with_alpha(shoe + glow * (1 - shoe) * 0.5) * @strength
}
