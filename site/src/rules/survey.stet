// Counts what's in the mantle, for the page to show.
import ./cell { Cell, Parts, capacity }
import ./chart { Tile, columns, rows }
import ./column { Column, layers }
import ./mantle { Mantle, total_carbon }

pub data Carbon { dissolved: Int, crystal: Int }

// Both kinds are counted cell by cell, and neither is worked out from the other.
pub fn count_carbon(mantle: Mantle) -> Carbon {
  claim result.dissolved + result.crystal == total_carbon
  claim result.crystal == mantle.columns.sum(column => column.cells.sum(cell => cell.crystal))

  var dissolved = 0, crystal = 0
  for sector, column in mantle.columns {
    invariant dissolved + crystal == mantle.columns[..sector].sum(done => done.carbon())

    spec earlier = dissolved + crystal
    for layer, cell in column.cells {
      invariant dissolved + crystal == earlier + column.cells[..layer].sum(done => done.carbon())

      dissolved += cell.dissolved
      crystal += cell.crystal
    }
  }

  Carbon { dissolved, crystal }
}

// How much of the carbon is in the lower half of the layers.
pub fn deep_carbon(mantle: Mantle) -> Int {
  mantle.columns.sum(column => column.cells[layers / 2..].sum(cell => cell.carbon()))
}

// The crystals that the core holds up: those that lie on it, or on cells that are full all the way
// down to it.
pub fn landed_crystals(mantle: Mantle) -> Int {
  mantle.columns.sum(column => {
    top = column.cells.find_last_where(cell => cell.fluid() > 0) else 0
    column.cells[top..].sum(cell => Int(cell.crystal))
  })
}

pub data Percentages { crystal: Int, dissolved: Int, fluid: Int }

spec fn is_within_a_point(percent: Int, parts: Int) -> Bool {
  -10_000 < percent * 10_000 - parts < 10_000
}

pub fn percentages(cell: Cell) -> Percentages {
  claim result.crystal + result.dissolved + result.fluid == 100
  claim is_within_a_point(result.crystal, cell.crystal)
  claim is_within_a_point(result.dissolved, cell.dissolved)
  claim is_within_a_point(result.fluid, 1_000_000 - cell.crystal - cell.dissolved)

  // Rounding each share by itself could give 99 or 101, so this rounds the edges between them.
  (crystal, carbon) = (nearest_percent(cell.crystal), nearest_percent(cell.carbon()))
  Percentages { crystal, dissolved: carbon - crystal, fluid: 100 - carbon }
}

fn nearest_percent(parts: Parts) -> Int { (parts * 100 + capacity / 2) / capacity }

spec fn cells_on(column: Column, tile: Tile) -> Int { column.tiles().count(other => other == tile) }

spec fn population(mantle: Mantle, tile: Tile) -> Int {
  mantle.columns.sum(column => cells_on(column, tile))
}

// The tiles that any cells are on, with how many each has.
pub fn census(mantle: Mantle) -> List<(Tile, Int)> {
  claim every (tile, count) in result { count == population(mantle, tile) and count > 0 }
  claim every tile: Tile {
    population(mantle, tile) == 0 or result.has((tile, population(mantle, tile)))
  }

  var counts = List.filled(rows * columns, 0)
  for sector, column in mantle.columns {
    invariant every tile: Tile {
      counts[slot(tile)] == mantle.columns[..sector].sum(done => cells_on(done, tile))
    }

    spec earlier = counts
    tiles = column.tiles()
    for layer, found in tiles {
      invariant every tile: Tile {
        counts[slot(tile)] == earlier[slot(tile)] + tiles[..layer].count(done => done == tile)
      }

      counts[slot(found)] += 1
    }
  }

  List
    .filled_by(counts.size, k => (Tile { row: k / columns, column: k % columns }, counts[k]))
    .filter(((_, count)) => count > 0)
}

inline fn slot(tile: Tile) -> Int { tile.row * columns + tile.column }
