const camera = Camera { window: vec2(800, 600), center: vec2(300, 400), radius: 200 }

fn is_near(a: Vec2, b: Vec2) -> Bool { (a - b).length() < 0.01 }

expect is_near(camera.place_at(camera.point_under(vec2(500, 400))), vec2(64, 0))
expect is_near(camera.place_at(vec2(-core_radius, 0)), vec2(192, 48))
expect is_near(Camera { ..camera, turn: 0.25 * F32(tau) }.point_of(vec2(0, 0)), vec2(1, 0))

test "a place is found where it's drawn" (sector: u8, depth: u8, turn: u8) {
  place = vec2(F32(sector) + 0.5, F32(depth % 48))
  turned = Camera { ..camera, turn: F32(turn) / 40 }
  expect is_near(turned.place_at(turned.point_of(place)), place)
}
