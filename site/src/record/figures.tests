import ../planet/planet { Planet }
import ../planet/presets { Preset }
import ../rules/chart { Chart }

test "the first planet is first shown with 7.7% diamond, and 4,419 K in its depths" {
  planet = Planet.stirring(Preset.showers.chart(), 0)
  expect Figures(planet.mantle) == Figures { diamond: 77, deep_heat: 4419 }
}

test "the deep heat is that of the lowest eight layers, and half a kelvin rounds up" {
  var mantle = Mantle.new(2_000_000)
  mantle.warm(3, 39, 4_000_000)
  mantle.warm(3, 40, 1_000_000)
  mantle.warm(255, 47, 23_999)
  expect Figures(mantle).deep_heat == 2000
  mantle.warm(0, 47, 1)
  expect Figures(mantle).deep_heat == 2001
}

expect [1_228_799, 1_228_800].map(crystals => nearest(crystals * 1000, total_carbon)) == [0, 1]

test "a layer's mean is over all its cells, and counts crystals as carbon" {
  var mantle = Mantle.new(1_000_000)
  mantle.pass_down(7, 4, 25_600)
  mantle.warm(200, 5, 512_000)
  expect layer_means(mantle)[3..6] == [
    LayerMean { heat: 1_000_000, carbon: 200_000 },
    LayerMean { heat: 1_000_000, carbon: 199_900 },
    LayerMean { heat: 1_002_000, carbon: 200_100 },
  ]

  mantle.react(Chart.filled(:form))
  expect layer_means(mantle).size == 48 and layer_means(mantle)[5].carbon == 200_100
}
