const speck = Speck { place: vec2(10, 20), seed: 0, rank: 0.3, age: 30 }

fn fallen(flow: Vec2) -> Speck {
  var moved = speck
  moved.fall(flow, 10)
  moved
}

test "a speck falls as crystals do: sideways with the current, and never upward" {
  expect (fallen(vec2(0.1, 0)).place - vec2(11, 21.6)).length() < 0.001
  expect (fallen(vec2(0, -0.4)).place - vec2(10, 20.2)).length() < 0.001
}

test "a speck shines only among crystals, and only in the mantle" {
  expect speck.shine_among(0.05) == 1
  expect Speck { ..speck, rank: 0 }.shine_among(0) == 0
  for depth in [F32(-0.5), F32(48.5)] {
    expect Speck { ..speck, place: vec2(10, depth) }.shine_among(0.05) == 0
  }
}
