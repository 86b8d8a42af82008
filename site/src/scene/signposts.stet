// The signpost at each fork, which shows the viewer what the next walker will see there.
import shading { Vec2, abs, srgb, vec2 }
import ../rules/festival { Festival }
import ../rules/paths { ForkId, Side, fork_count }
import ./brush { Brush }
import ./cast { Actor }
import ./map
import ./shapes { box, circle, line, taper }

// One of the people ahead. No mark is gold or blue, since a walker can't tell why anyone turned.
pub type Mark = turn(Side) | behind_hedge | nobody

pub const mark_spacing: F32 = 1.7
pub const board_height: F32 = 3.9

pub fn position(fork: ForkId) -> Vec2 { map.position(fork) - vec2(0, 6.5) }

// The latest turn comes first.
pub fn marks(festival: Festival, fork: ForkId) -> List<Mark> {
  ahead = festival.forks[fork].ahead(festival.now, festival.setup.sight)
  List.filled_by(festival.setup.sight, i => {
    side = ahead.get(i) else return :nobody
    if festival.setup.hedges[fork].hide(side) { :behind_hedge } else { :turn(side) }
  })
}

pub fn actors(festival: Festival) -> List<Actor> {
  var found = List<Actor>()
  row_width = F32(festival.setup.sight) * mark_spacing
  for fork in 0..fork_count {
    found.push(Actor { at: position(fork), subject: :signpost(row_width) })
    for i, mark in marks(festival, fork) {
      at = position(fork) + vec2((F32(i) + 0.5) * mark_spacing - row_width / 2, 0)
      found.push(Actor { at, lift: board_height, subject: :mark(mark) })
    }
  }

  found
}

pub fn paint_post(edit brush: Brush, at: Vec2, row_width: F32) {
  wood = srgb(0xa8744c)
  brush.shadow(shapes.oval(at, 0, 0, 1.2, 0.35), 0.25)
  brush.fill(line(at, Vec2.zero(), vec2(0, 6), 0.24), wood)
  brush.fill(taper(at, 6.9, 7.5, 0.75, 0.1), srgb(0x4a3840))
  brush.shine(taper(at, 5.9, 6.9, 0.34, 0.5), srgb(0xffe6b8))
  if row_width == 0 { return }

  board = box(at, 0, board_height, row_width / 2 + 0.55, 1.3, 0.45)
  brush.fill(board, wood)
  brush.shine(board + 0.25, srgb(0x241c30))
}

pub fn paint_mark(edit brush: Brush, at: Vec2, mark: Mark) {
  match mark {
    :turn(side) => {
      forward = if side == :left { -at.x } else { at.x }
      head = taper(vec2(at.y, forward), -0.1, 0.72, 0.62, 0)
      brush.shine(min(head, box(vec2(forward, at.y), -0.3, 0, 0.36, 0.2)), srgb(0xfff1dc))
    }
    :behind_hedge => brush.shine(
      min(circle(vec2(abs(at.x), at.y), 0.3, -0.15, 0.38), circle(at, 0, 0.2, 0.42)),
      srgb(0x58b058),
    )
    :nobody => brush.shine(circle(at, 0, 0, 0.17), srgb(0x6a5c7c))
  }
}
