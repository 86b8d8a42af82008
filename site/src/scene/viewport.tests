test "the whole festival fits a window of any shape" {
  size = each(vec2(390, 300), vec2(1440, 900), vec2(2560, 1080), vec2(800, 1200))
  for corner in [middle - extent / 2, middle + extent / 2] {
    at = Viewport { size }.to_screen(corner)
    expect -0.1 < at.x < size.x + 0.1 and -0.1 < at.y < size.y + 0.1
  }
}

test "zooming keeps what's under the pointer there, and zooming out shows everything again" {
  var view = Viewport { size: vec2(1600, 1090) }
  pointer = vec2(400, 300)
  held = view.to_map(pointer)
  view.drag(pointer, pointer, 3)
  expect view.zoom == 3 and (view.to_map(pointer) - held).length() < 0.01

  view.drag(pointer, vec2(90_000, 90_000), 1)
  expect (view.camera().top_left - (middle - extent / 2)).length() < 0.01

  view.drag(pointer, pointer, 0.01)
  expect view.zoom == 1 and view.center == middle
}
