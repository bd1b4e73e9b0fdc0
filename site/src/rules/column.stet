// A stack of cells, from the cloud tops in layer 0 down to the core. Pressure builds down a column,
// and crystals fall down it.
import ./cell { Cell, Parts, capacity, obeys }
import ./chart { Chart, Heat, Pressure, Tile, never_says, tile_for }

pub const layers = 48

pub type Layer = Int where 0 <= it < layers

// How much of a cell's crystals fall in one step, in thousandths.
pub type Share = Int where 0 <= it <= 1000
pub type Shares = List<Share> where it.size == layers

pub data Column { cells: List<Cell> } where cells.size == layers

pub fn Column.carbon(self) -> Int { @cells.sum(cell => cell.carbon()) }

pub spec fn Column.crystals(self) -> Int { @cells.sum(cell => cell.crystal) }

// The pressure on a cell is the weight of all that's above it.
pub fn Column.pressure(self, layer: Layer) -> Pressure {
  @cells[..layer].sum(cell => cell.weight())
}

// Where each cell is on the chart.
pub fn Column.tiles(self) -> List<Tile> {
  claim result.size == layers
  claim every k in 0..layers { result[k] == tile_for(@pressure(k), @cells[k].heat) }

  var tiles = List<Tile>(), pressure = 0
  for cell in @cells {
    tiles.push(tile_for(pressure, cell.heat))
    pressure += cell.weight()
  }

  tiles
}

spec fn layer_follows_chart(before: Column, after: Column, chart: Chart, layer: Layer) -> Bool {
  tile = tile_for(before.pressure(layer), before.cells[layer].heat)
  obeys(before.cells[layer], after.cells[layer], chart.at(tile))
}

// Each cell did what the chart says for the pressure and heat that it had.
pub spec fn follows_chart(before: Column, after: Column, chart: Chart) -> Bool {
  every layer in 0..layers { layer_follows_chart(before, after, chart, layer) }
}

pub fn Column.react(edit self, chart: Chart) {
  claim follows_chart(old self, self, chart)
  claim if never_says(chart, :form) { @crystals() <= old @crystals() }
  claim if never_says(chart, :dissolve) { @crystals() >= old @crystals() }
  claim @carbon() == old @carbon()

  var pressure = 0
  for layer in 0..layers {
    invariant pressure == (old self).cells[..layer].sum(cell => cell.weight())

    @cells[layer].react(chart.at(tile_for(pressure, @cells[layer].heat)))
    pressure += @cells[layer].weight()
  }
}

spec fn crystals_down_to(column: Column, layer: Int) -> Int {
  column.cells[..layer + 1].sum(cell => cell.crystal)
}

// The crystals that left through the floor of a layer, wherever they came from or went to.
spec fn fell_past(before: Column, after: Column, layer: Int) -> Int {
  crystals_down_to(before, layer) - crystals_down_to(after, layer)
}

// No more crystals pass a layer's floor than began in that very layer, so none skips one. None
// rises, none is lost into the core, and dissolved carbon stays where it is.
pub spec fn skips_no_layer(before: Column, after: Column) -> Bool {
  fell_past(before, after, layers - 1) == 0 and every layer in 0..layers {
    0 <= fell_past(before, after, layer) <= before.cells[layer].crystal
      and after.cells[layer].dissolved == before.cells[layer].dissolved
  }
}

spec fn layer_falls_by(before: Column, after: Column, shares: Shares, layer: Layer) -> Bool {
  due = portion(before.cells[layer].crystal, shares[layer])
  min(due, before.cells[layer + 1].fluid()) <= fell_past(before, after, layer) <= due
}

// Each layer dropped its share, or at least as much of it as the cell below had room for.
pub spec fn falls_by(before: Column, after: Column, shares: Shares) -> Bool {
  every layer in 0..layers - 1 { layer_falls_by(before, after, shares, layer) }
}

pub fn Column.sink(edit self, shares: Shares) {
  claim skips_no_layer(old self, self)
  claim falls_by(old self, self, shares)
  claim @carbon() == old @carbon()

  // Going from the bottom up, a crystal lands in a layer that has already had its turn.
  for layer in reverse 0..layers - 1 {
    invariant every k in 0..layer { @cells[k] == (old @cells)[k] }
    invariant every k in 0..layers { @cells[k].dissolved == (old @cells)[k].dissolved }
    invariant @cells[layer].crystal <= (old @cells)[layer].crystal
    invariant every k in 0..layers {
      if layer <= k < layers - 1 {
        layer_falls_by(old self, self, shares, k)
      } else {
        fell_past(old self, self, k) == 0
      }
    }

    @drop(layer, min(portion(@cells[layer].crystal, shares[layer]), @cells[layer + 1].fluid()))
  }
}

fn portion(crystals: Parts, share: Share) -> Parts {
  claim result <= crystals
  claim result == (crystals * share + 999) / 1000

  (crystals * share).ceil_div(1000)
}

fn Column.drop(edit self, layer: Layer, falling: Parts) {
  require layer < layers - 1 and falling <= min(@cells[layer].crystal, @cells[layer + 1].fluid())
  claim every k in 0..layers {
    fell_past(old self, self, k) == (if k == layer { falling } else { 0 })
  }

  @cells[layer].crystal -= falling
  @cells[layer + 1].crystal += falling
  @cells[layer + 1].warm(friction_heat(falling))
}

// A whole cell of crystals would warm the one that it fell into by 25 K.
fn friction_heat(falling: Parts) -> Int { falling / 40 }

// See StoredPlanet for why these are types of their own.
data StoredCell { dissolved: Parts, crystal: Parts, heat: Heat }
  where dissolved + crystal <= capacity

pub type StoredColumn { cells: List<StoredCell> } where cells.size == layers

pub fn Column.store(self) -> StoredColumn {
  claim result.restore() == self

  StoredColumn {
    cells: @cells.map(cell => StoredCell {
      dissolved: cell.dissolved,
      crystal: cell.crystal,
      heat: cell.heat,
    }),
  }
}

pub fn StoredColumn.restore(self) -> Column {
  Column {
    cells: @cells.map(cell => Cell {
      dissolved: cell.dissolved,
      crystal: cell.crystal,
      heat: cell.heat,
    }),
  }
}
