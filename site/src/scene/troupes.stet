// Decoys, who step out of nowhere just before their fork and vanish once they're out of its view.
import shading { Vec2, sin, smoothstep, srgb, vec2 }
import ../rules/decoys { ticks_to_approach, troupe_size }
import ../rules/festival { Festival, ticks_to_walk }
import ../rules/forks { ticks_in_view }
import ../rules/paths { Place, Side }
import ./brush { Brush }
import ./cast { Actor }
import ./crowd
import ./shapes { line, taper }
import ./signposts
import ./townsfolk { Looks, Person }

pub const scarlet = srgb(0xff3048)

const uniform = Looks {
  coat: scarlet,
  trim: srgb(0xffffff),
  skin: srgb(0xffdcc0),
  hair: srgb(0x3b2a2a),
  hat: :top_hat,
  girth: 0.8,
}

pub fn actors(festival: Festival, now: F32) -> List<Actor> {
  var found = List<Actor>()
  for fork, planted in festival.setup.troupes {
    troupe = planted else continue
    found.push(Actor { at: signposts.position(fork), lift: 7.2, subject: :flag(troupe.side) })
    for member in 0..troupe_size {
      wait = troupe.ticks_until_turn(member, festival.now)
      if wait == 0 or wait > ticks_to_approach { continue }
      early = F32(festival.now + wait) - now
      progress = 1 - early / F32(ticks_to_walk(fork))
      size = smoothstep(0, 14, F32(ticks_to_approach) - early)
      found.extend(decoy(member, fork, progress, troupe.side, size, now))
    }
  }

  for passage in reverse festival.passages {
    age = now - F32(passage.at)
    if age >= F32(ticks_in_view) { break }
    if not passage.is_decoy { continue }
    progress = age / F32(ticks_to_walk(passage.lane()))
    size = smoothstep(0, 14, F32(ticks_in_view) - age)
    found.extend(decoy(passage.walker, passage.lane(), progress, passage.choice.side, size, now))
  }

  found
}

// They march in step, each with a flag.
fn decoy(member: Int, lane: Place, progress: F32, side: Side, size: F32, now: F32) -> List<Actor> {
  if size == 0 { return [] }
  at = crowd.on_lane(member, lane, progress)
  person = Person { looks: uniform, facing: F32(side.sign), stride: now * 0.24 }
  [
    Actor {
      at: at + vec2(F32(side.sign) * size, 0),
      lift: 2 * size,
      scale: size,
      subject: :flag(side),
    },
    Actor { at, scale: size * 1.2, subject: :person(person) },
  ]
}

// A flag flies toward the way that the decoys go.
pub fn paint_flag(edit brush: Brush, at: Vec2, side: Side) {
  out = if side == :left { -at.x } else { at.x }
  brush.shine(line(at, Vec2.zero(), vec2(0, 4.2), 0.1), srgb(0xfff1dc))
  ripple = sin(out * 2.4 - brush.seconds * 9)
  brush.shine(
    taper(vec2(at.y - 3.3 - ripple * out * 0.08, out), 0.1, 3, 0.85, 0),
    scarlet * (0.85 + ripple * 0.15),
  )
}
