// The fireworks that end a run, and the darkness before the next evening.
import math { tau }
import shading { direction, exp, random, smoothstep, vec2 }
import ../rules/festival { Festival }
import ./gates
import ./light { Spark }

// The next evening begins this long after the last guest arrives.
pub const ticks = 600

const guests_per_rocket = 8
const stars_per_rocket = 44
const ticks_to_burn: F32 = 130

// A rocket goes up for every few guests who found a cake, so a bad run ends quietly.
pub fn fireworks(festival: Festival, now: F32) -> List<Spark> {
  ended = festival.ended_at() else return []
  var stars = List<Spark>()
  for rocket in 0..festival.cakes.handed_out / guests_per_rocket {
    age = now - F32(ended) - shading.fract(F32(rocket) * 0.618) * 420
    if 0 < age < ticks_to_burn { stars.append(burst(rocket, age / ticks_to_burn)) }
  }

  stars
}

// `life` runs from 0 to 1. Each star is drawn three times, a moment apart, which gives it a tail.
fn burst(rocket: Int, life: F32) -> List<Spark> {
  middle = vec2(random(rocket + 300) * 130 - 65, 12 + random(rocket + 400) * 42)
  List.filled_by(stars_per_rocket * 3, k => {
    (star, lag) = (k / 3, F32(k % 3))
    flown = life * (1 - lag * 0.14)
    speed = (if star % 3 == 0 { 8 } else { 14 }) + random(star + rocket) * 2
    outward = direction(F32(star) * tau / F32(stars_per_rocket)) * (speed * (1 - exp(flown * -4.5)))
    Spark {
      at: middle + outward + vec2(0, flown * flown * 6),
      radius: 0.32 - lag * 0.08,
      color: gates.colors[rocket % 8].mix(shading.white, 0.15) * (smoothstep(1, 0.45, life) * 1.8),
    }
  })
}

// The lights go down just before the next evening begins.
pub fn is_closing(festival: Festival) -> Bool {
  festival.ended_at() is some(ended) and festival.now > ended + ticks - 40
}
