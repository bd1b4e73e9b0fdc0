import ./chart { Chart }

test "crystals are counted apart from dissolved carbon" {
  var mantle = Mantle.new(0)
  mantle.react(Chart.filled(:form))
  expect count_carbon(mantle) == Carbon { dissolved: 2_396_160_000, crystal: 61_440_000 }
}

test "carbon counts as deep once it's past the middle" {
  var mantle = Mantle.new(0)
  mantle.pass_down(0, 22, 5)
  mantle.pass_down(1, 23, 70)
  expect deep_carbon(mantle) == total_carbon / 2 + 70
}

test "the census finds every cell on its tile" {
  var mantle = Mantle.new(600_000)
  mantle.warm(9, 1, 1_000_000)
  found = census(mantle)
  expect found[..2] == [(Tile { row: 0, column: 2 }, 767), (Tile { row: 0, column: 6 }, 1)]
  expect found.sum(((_, count)) => count) == 256 * 48
}
