const window = vec2(900, 600)

test "zooming in keeps the point that's under the pointer there" {
  pixel = vec2(560, 180)
  closer = whole_planet.moved(window, pixel, Vec2.zero(), 2)
  before = whole_planet.camera(window, 0).point_under(pixel)
  expect closer.zoom == 2
  expect (closer.camera(window, 0).point_under(pixel) - before).length() < 0.001
}

test "no drag loses the planet, and zooming out centers it" (x: i16, y: i16) {
  dragged = close_up.moved(window, window / 2, vec2(F32(x), F32(y)), 1)
  expect dragged.focus.length() < 1.001
  expect dragged.moved(window, vec2(10, 10), Vec2.zero(), 0.1) == whole_planet
}
