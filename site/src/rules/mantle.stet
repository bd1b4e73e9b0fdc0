// The whole planet's cells: a ring of columns, which are counted clockwise. Other modules can only
// change them through these methods, so the rules here hold whatever the currents or the viewer do.
import ./cell { Cell, Parts }
import ./chart { Chart, Heat, never_says }
import ./column {
  Column, Layer, Shares, StoredColumn, falls_by, follows_chart, layers, skips_no_layer,
}

pub const sectors = 256

// A fifth of the planet is carbon.
pub const mean_carbon = 200_000
pub const total_carbon = sectors * layers * mean_carbon

pub type Sector = Int where 0 <= it < sectors

pub type Mantle { pub readonly columns: List<Column> } where columns.size == sectors
  // Dissolved and crystallized carbon always add up to the same total.
  claim @columns.sum(column => column.carbon()) == total_carbon
  // Nothing else makes or dissolves a crystal, or takes one out of its layer.
  claim every pub method except [react, sink] { keeps_crystals_in_layers(old self, self) }

// All the carbon begins dissolved, and evenly spread.
pub fn Mantle.new(heat: Heat) -> Mantle {
  cells = List.filled(layers, Cell { dissolved: mean_carbon, crystal: 0, heat })
  Mantle { columns: List.filled(sectors, Column { cells }) }
}

pub type StoredMantle { columns: List<StoredColumn> } where columns.size == sectors
  claim @columns.sum(column => column.restore().carbon()) == total_carbon

pub fn Mantle.store(self) -> StoredMantle {
  claim identical(result.restore(), self)

  StoredMantle { columns: @columns.map(column => column.store()) }
}

pub fn StoredMantle.restore(self) -> Mantle {
  Mantle { columns: @columns.map(column => column.restore()) }
}

pub fn Mantle.at(self, sector: Sector, layer: Layer) -> read Cell { @columns[sector].cells[layer] }

pub fn Mantle.react(edit self, chart: Chart) {
  claim every k in 0..sectors { follows_chart((old @columns)[k], @columns[k], chart) }
  claim if never_says(chart, :form) { all_crystals(self) <= all_crystals(old self) }
  claim if never_says(chart, :dissolve) { all_crystals(self) >= all_crystals(old self) }

  for sector in 0..sectors { @columns[sector].react(chart) }
}

pub fn Mantle.sink(edit self, shares: [Shares]) {
  require shares.size == sectors
  claim every k in 0..sectors { skips_no_layer((old @columns)[k], @columns[k]) }
  claim every k in 0..sectors { falls_by((old @columns)[k], @columns[k], shares[k]) }
  claim falls_one_layer_at_most(old self, self)

  for sector in 0..sectors { @columns[sector].sink(shares[sector]) }
}

pub fn Mantle.warm(edit self, sector: Sector, layer: Layer, change: Int) {
  claim has_same_carbon(old self, self)

  @columns[sector].cells[layer].warm(change)
}

// Currents ask for the moves below, and get as much as one cell has and the other has room for. A
// negative amount moves the other way.
fn allowed(amount: Int, from_has: Parts, to_has: Parts, from_room: Parts, to_room: Parts) -> Int {
  amount.clamp(-min(to_has, from_room), min(from_has, to_room))
}

// Moves dissolved carbon to the cell below. Only `sink` can move a crystal between layers.
pub fn Mantle.pass_down(edit self, sector: Sector, layer: Layer, dissolved: Int) {
  require layer < layers - 1
  claim has_same_crystals(old self, self)

  edit cells = @columns[sector].cells
  (upper, lower) = (cells[layer], cells[layer + 1])
  moved = allowed(dissolved, upper.dissolved, lower.dissolved, upper.fluid(), lower.fluid())
  cells[layer].dissolved -= moved
  cells[layer + 1].dissolved += moved
}

// Moves carbon of both kinds to the next cell clockwise.
pub fn Mantle.pass_along(edit self, sector: Sector, layer: Layer, dissolved: Int, crystal: Int) {
  claim every k in 0..sectors {
    k == sector or k == (sector + 1) % sectors or @columns[k] == (old @columns)[k]
  }

  next = (sector + 1) % sectors
  var from = @columns[sector].cells[layer], to = @columns[next].cells[layer]
  carried = allowed(dissolved, from.dissolved, to.dissolved, from.fluid(), to.fluid())
  from.dissolved -= carried
  to.dissolved += carried

  drifted = allowed(crystal, from.crystal, to.crystal, from.fluid(), to.fluid())
  from.crystal -= drifted
  to.crystal += drifted

  @columns[sector].cells[layer] = from
  @columns[next].cells[layer] = to
}

// No cell has gained or lost carbon of either kind.
pub spec fn has_same_carbon(before: Mantle, after: Mantle) -> Bool {
  every sector in 0..sectors {
    every layer in 0..layers {
      (was, now) = (before.columns[sector].cells[layer], after.columns[sector].cells[layer])
      now.crystal == was.crystal and now.dissolved == was.dissolved
    }
  }
}

pub spec fn is_nowhere_warmer(mantle: Mantle, than: Mantle) -> Bool {
  every sector in 0..sectors {
    every layer in 0..layers { mantle.at(sector, layer).heat <= than.at(sector, layer).heat }
  }
}

spec fn has_same_crystals(before: Mantle, after: Mantle) -> Bool {
  every sector in 0..sectors {
    every layer in 0..layers {
      after.columns[sector].cells[layer].crystal == before.columns[sector].cells[layer].crystal
    }
  }
}

spec fn crystals_in_layer(mantle: Mantle, layer: Layer) -> Int {
  mantle.columns.sum(column => column.cells[layer].crystal)
}

// The second sum follows from the first, but saying both spares the proofs an induction.
pub spec fn keeps_crystals_in_layers(before: Mantle, after: Mantle) -> Bool {
  every layer in 0..layers {
    crystals_in_layer(after, layer) == crystals_in_layer(before, layer)
      and crystals_down_to(after, layer) == crystals_down_to(before, layer)
  }
}

spec fn crystals_down_to(mantle: Mantle, layer: Layer) -> Int {
  mantle.columns.sum(column => column.cells[..layer + 1].sum(cell => cell.crystal))
}

pub spec fn all_crystals(mantle: Mantle) -> Int { crystals_down_to(mantle, layers - 1) }

// What left through a layer's floor, all the way around the planet, is no more than began in that
// very layer. None rose, and none was lost into the core.
pub spec fn falls_one_layer_at_most(before: Mantle, after: Mantle) -> Bool {
  all_crystals(after) == all_crystals(before) and every layer in 0..layers {
    fell_past = crystals_down_to(before, layer) - crystals_down_to(after, layer)
    0 <= fell_past <= crystals_in_layer(before, layer)
  }
}
