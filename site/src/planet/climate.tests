expect [0, 19, 20, 59, 60, 100, 140, 180].map(seconds => season(seconds * steps_per_second).name)
  == ["autumn", "autumn", "winter", "winter", "spring", "summer", "autumn", "winter"]

// How much one step warms the top, the middle and the bottom of a planet at rest, in kelvins.
fn warming_at(seconds: Size, climate: Climate = Climate {}) -> List<F64> {
  var mantle = Mantle.new(0)
  for layer in 0..layers { pull(edit mantle, 0, layer, 0.0, 1.0) }
  climate.step(edit mantle, seconds * steps_per_second)
  [0, 24, 47].map(layer => warmth(mantle, 0, layer).round())
}

test "the core warms all year, and the sky cools most in winter" {
  expect warming_at(40) == [-30.0, 0.0, 16.0]
  expect warming_at(120) == [-3.0, 0.0, 16.0]
}

expect warming_at(40, climate: Climate { sky: 0.0, core: 3.0 }) == [0.0, 0.0, 48.0]
