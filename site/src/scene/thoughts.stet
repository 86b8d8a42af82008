// What pops up over someone's head at a fork: a spark for a hunch, and a coin for a tie. Imitation
// takes no thought.
import shading { Vec2, abs, cos, smoothstep, sqrt, srgb }
import ../rules/festival { Festival, ticks_to_walk }
import ./brush { Brush }
import ./crowd
import ./cast { Actor }
import ./footprints { blue, gold }
import ./shapes { oval }

const ticks_shown: F32 = 70

pub fn actors(festival: Festival, now: F32) -> List<Actor> {
  var found = List<Actor>()
  for passage in reverse festival.passages {
    age = now - F32(passage.at)
    if age >= ticks_shown { break }
    if passage.is_decoy { continue }
    at = crowd.on_lane(passage.walker, passage.lane(), age / F32(ticks_to_walk(passage.lane())))
    life = age / ticks_shown
    scale = smoothstep(-0.05, 0.15, life) * smoothstep(1.05, 0.8, life)
    match passage.choice.motive {
      :hunch => found.push(Actor { at, lift: 5.2 + life, scale, subject: :spark })
      :coin_toss => found.push(Actor {
        at,
        lift: 4.2 + life * (1 - life) * 13,
        scale,
        subject: :coin(age * 0.3),
      })
      :imitation => {}
    }
  }

  found
}

pub fn paint_spark(edit brush: Brush, at: Vec2) {
  brush.shine(-1, gold, smoothstep(1.5, 0, at.length()).powi(2) * 0.6)
  brush.shine((sqrt(abs(at.x)) + sqrt(abs(at.y)) - 1.15) * 0.6, srgb(0xffe07a))
}

// The coin has a gold face and a blue one.
pub fn paint_coin(edit brush: Brush, at: Vec2, spin: F32) {
  disc = oval(at, 0, 0, 0.85, 0.16 + abs(cos(spin)) * 0.69)
  brush.shine(disc, srgb(0xfff1dc))
  brush.shine(disc + 0.16, if cos(spin) > 0 { gold } else { blue })
}
