// What the timeline says of the mantle in one second.
import ../rules/cell { Cell, Parts }
import ../rules/chart { Heat, kelvin }
import ../rules/column { Layer, layers }
import ../rules/mantle { Mantle, sectors, total_carbon }
import ../rules/survey

const deep_layers = 8

// `diamond` is in tenths of a percent of all the carbon, and `deep_heat` is in kelvins.
pub data Figures { diamond: Int, deep_heat: Int }

// Whether `rounded` is the nearest whole number to `amount / unit`, with halves going up.
spec fn is_nearest(rounded: Int, amount: Int, unit: Int) -> Bool {
  (2 * rounded - 1) * unit <= 2 * amount < (2 * rounded + 1) * unit
}

pub spec fn are_true_of(figures: Figures, mantle: Mantle) -> Bool {
  crystals = mantle.columns.sum(column => column.cells.sum(cell => cell.crystal))
  heat = mantle.columns.sum(column => column.cells[40..].sum(cell => cell.heat))
  is_nearest(figures.diamond, crystals * 1000, 2_457_600_000)
    and is_nearest(figures.deep_heat, heat, 256 * 8 * 1000)
}

pub fn Figures.new(mantle: Mantle) -> Figures {
  claim are_true_of(result, mantle)

  heat = mantle.columns.sum(column => column.cells[layers - deep_layers..].sum(cell => cell.heat))
  Figures {
    diamond: nearest(survey.count_carbon(mantle).crystal * 1000, total_carbon),
    deep_heat: nearest(heat, sectors * deep_layers * kelvin),
  }
}

fn nearest(amount: Int, unit: Int) -> Int { (amount + unit / 2).floor_div(unit) }

// The mean of a layer's cells, all the way around the planet.
pub data LayerMean { heat: Heat, carbon: Parts }

// From the cloud tops down to the core.
pub fn layer_means(mantle: Mantle) -> List<LayerMean> {
  List.filled_by(layers, layer => LayerMean {
    heat: mean(mantle, layer, cell => cell.heat),
    carbon: mean(mantle, layer, cell => cell.carbon()),
  })
}

fn mean(mantle: Mantle, layer: Layer, value: fn(Cell) -> Int) -> Int {
  mantle.columns.sum(column => value(column.cells[layer])) / sectors
}
