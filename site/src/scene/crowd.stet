// Where the townspeople are drawn.
import shading { Vec2, mix, smoothstep, vec2 }
import ../rules/festival { Festival, Walker, ticks_to_walk }
import ../rules/paths { Place }
import ./balloons
import ./cast { Actor }
import ./map
import ./townsfolk { Looks, Person, quirk }

// Each walker keeps to one side of the lane, by the same amount all the way.
pub fn on_lane(walker: Int, lane: Place, progress: F32) -> Vec2 {
  // The lanes meet heading north, so the sideways direction turns smoothly from one to the next.
  ahead = vec2(0, -1).mix(map.heading(lane, progress), smoothstep(0, 0.2, progress))
  map.along(lane, progress)
    + ahead.perpendicular() * mix(-2.1, 2.1, shading.fract(F32(walker) * 0.382))
}

pub fn height(walker: Int) -> F32 { 0.88 + quirk(walker, 6) * 0.24 }

// `now` is in ticks, and may be between two of them.
pub fn actors(festival: Festival, swayed: Set<Int>, now: F32) -> List<Actor> {
  var found = List<Actor>()
  for walker in festival.walking {
    actor = walking(walker, now)
    if swayed.has(walker.id) { found.push(balloons.carried_by(actor)) }
    found.push(actor)
  }

  found
}

fn walking(walker: Walker, now: F32) -> Actor {
  progress = (now - F32(walker.since)) / F32(ticks_to_walk(walker.lane))
  person = Person {
    looks: Looks.of(walker.id),
    facing: map.heading(walker.lane, progress).x,
    stride: now * 0.2 / height(walker.id) + F32(walker.id),
  }

  Actor {
    at: on_lane(walker.id, walker.lane, progress),
    scale: height(walker.id),
    opacity: if walker.lane == 0 { smoothstep(0, 0.1, progress) } else { 1 },
    subject: :person(person),
  }
}
