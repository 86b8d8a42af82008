test "no tree or house stands in front of a lane" {
  for figure in all.filter(figure => figure.kind is not :big_wheel) {
    quad = figure.quad()
    for point in map.lanes.flat_map(points => points) {
      expect box(point - quad.center, 0, 0, quad.across.x, quad.down.y) > 2
    }
  }
}

test "the big wheel turns clear of the lanes" {
  hub = wheel_at - vec2(0, wheel_hub)
  for point in map.lanes.flat_map(points => points) {
    expect (point - hub).length() > wheel_radius + 1.5 + map.lane_radius
  }
}
