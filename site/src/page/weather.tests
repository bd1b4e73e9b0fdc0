import ../rules/chart { Chart }

// Every crystal that can fall drops by a layer.
fn let_fall(edit mantle: Mantle) { mantle.sink(List.filled(256, List.filled(48, 1000))) }

test "it isn't raining once all the diamond has landed on the core" {
  var mantle = Mantle.new(0)
  for _ in 0..3 { mantle.react(Chart.filled(:form)) }
  for _ in 0..48 { let_fall(edit mantle) }
  expect describe(:spring, mantle) == "Spring. No rain."
}
