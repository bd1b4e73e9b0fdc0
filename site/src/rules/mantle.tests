import ./cell { capacity }

fn dissolved_at(mantle: Mantle, places: [(Sector, Layer)]) -> List<Int> {
  places.map(((sector, layer)) => Int(mantle.at(sector, layer).dissolved))
}

test "carbon passes down and up" {
  var mantle = Mantle.new(0)
  mantle.pass_down(7, 3, 500)
  mantle.pass_down(7, 4, -30)
  expect dissolved_at(mantle, [(7, 3), (7, 4), (7, 5)]) == [199_500, 200_530, 199_970]
}

test "the last sector passes carbon of both kinds to the first" {
  var mantle = Mantle.new(0)
  mantle.react(Chart.filled(:form))
  mantle.pass_along(255, 9, 1000, -200)
  expect mantle.at(255, 9) == Cell { dissolved: 194_000, crystal: 5200, heat: 3000 }
  expect mantle.at(0, 9) == Cell { dissolved: 196_000, crystal: 4800, heat: 3000 }
}

test "a cell gives no more than it has, and takes no more than fits" {
  var mantle = Mantle.new(0)
  for layer in 0..5 { mantle.pass_down(0, layer, Int.max_value()) }
  expect dissolved_at(mantle, [(0, 3), (0, 4), (0, 5)]) == [0, 200_000, capacity]
}
