// Where things are. A walker is about four units tall, x is measured from the high street, and y
// runs down the screen from the tents to the town.
import shading { Vec2, vec2 }
import ../rules/paths { ForkId, GateId, Place, Side, place_count }

pub const gate_spacing: F32 = 19
pub const stall_y: F32 = 12
pub const wall_y: F32 = 30
pub const town_y: F32 = 99
pub const lane_radius: F32 = 3

pub fn gate_x(gate: GateId) -> F32 { (F32(gate) - 3.5) * gate_spacing }

// The lane to a gate goes on through it, and ends in front of the stall.
table row_y(depth: Int) -> F32 {
  0    => 82
  1    => 63
  2    => 46
  else => stall_y + 3
}

// Each fork is midway between the two places that it leads to.
pub fn position(place: Place) -> Vec2 {
  depth = paths.depth(place)
  row_size = 1 << depth
  column = F32(place + 1 - row_size) - F32(row_size - 1) / 2
  vec2(column * gate_spacing * F32(paths.gate_count / row_size), row_y(depth))
}

const points_per_lane = 49

// Each lane, as evenly spaced points.
pub const lanes: List<List<Vec2>> = List.filled_by(place_count, lane => evenly_spaced(curve(lane)))

fn curve(lane: Place) -> List<Vec2> {
  end = position(lane)
  if lane == 0 { return [vec2(0, town_y + 8), end] }

  start = position((lane - 1) / 2)
  straightened = vec2(end.x, max(end.y, wall_y + 1))
  span = straightened - start
  (leaving, nearing) = (start + span * vec2(0.36, 0.5), straightened - span * vec2(0, 0.62))
  bend = List.filled_by(64, k => bezier(start, leaving, nearing, straightened, F32(k) / 64))
  bend + [end]
}

fn bezier(a: Vec2, b: Vec2, c: Vec2, d: Vec2, t: F32) -> Vec2 {
  a.mix(b, t).mix(b.mix(c, t), t).mix(b.mix(c, t).mix(c.mix(d, t), t), t)
}

fn evenly_spaced(points: [Vec2]) -> List<Vec2> {
  var distances: List<F32> = [0]
  for k in 1..points.size {
    distances.push(distances[k - 1] + (points[k] - points[k - 1]).length())
  }

  List.filled_by(points_per_lane, k => {
    wanted = distances[points.size - 1] * F32(k) / F32(points_per_lane - 1)
    next = distances.partition_point(distance => distance < wanted).clamp(1, points.size - 1)
    part = (wanted - distances[next - 1]) / (distances[next] - distances[next - 1])
    points[next - 1].mix(points[next], part)
  })
}

// The point that's this far along a lane, from 0 at its start to 1 at its end.
pub fn along(lane: Place, progress: F32) -> Vec2 {
  exact = progress * F32(points_per_lane - 1)
  k = exact.floor().to_int_clamped(0, points_per_lane - 2)
  lanes[lane][k].mix(lanes[lane][k + 1], exact - F32(k))
}

pub fn length(lane: Place) -> F32 {
  (lanes[lane][1] - lanes[lane][0]).length() * F32(points_per_lane - 1)
}

pub fn heading(lane: Place, progress: F32) -> Vec2 {
  (along(lane, progress + 0.02) - along(lane, progress - 0.02)).normalize_or_zero()
}
