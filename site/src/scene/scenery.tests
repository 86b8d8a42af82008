test "no tree or house stands in front of a lane" {
  for quad in trees.map(tree => tree.quad()) + houses.map(house => house.quad()) {
    for point in map.lanes.flat_map(points => points) {
      expect box(point - quad.center, 0, 0, quad.across.x, quad.down.y) > 2
    }
  }
}

test "the big wheel turns clear of the lanes" {
  hub = wheel_at - vec2(0, wheel_hub)
  for point in map.lanes.flat_map(points => points) {
    expect (point - hub).length() > wheel_radius + 1.5 + map.lane_radius
  }
}
