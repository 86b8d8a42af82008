import ../rules/setup { Setup }

test "a signpost's arrows are the turns that a walker would see" (seed: u8, setup: Setup) {
  var festival = Festival(seed, setup)
  for _ in 0..1200 { festival.step() }
  for fork in 0..fork_count {
    seen = festival.forks[fork].seen(festival.now, setup.sight, setup.hedges[fork])
    expect marks(festival, fork).size == setup.sight
    expect marks(festival, fork).filter(mark => mark is :turn(_))
      == seen.map(side => Mark.turn(side))
  }
}

// Whether the arrow for a turn covers this point.
fn arrow_covers(side: Side, at: Vec2) -> Bool {
  var brush = Brush { blur: 0.001, light: shading.white, seconds: 0 }
  paint_mark(edit brush, at, :turn(side))
  brush.paint != shading.transparent
}

test "an arrow's head is on the side that was turned to" {
  (side, head_x) = each((Side.left, F32(-0.15)), (Side.right, F32(0.15)))
  expect arrow_covers(side, vec2(head_x, 0.35)) and not arrow_covers(side, vec2(-head_x, 0.35))
}
