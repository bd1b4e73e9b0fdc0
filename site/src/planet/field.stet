// A number for each cell or corner of the mantle, for the sums that need fractions.
import ../rules/column { layers }
import ../rules/mantle { sectors }

// There's a row for the top of each layer, and one more for the floor of the last.
const rows = layers + 1

pub type Field { values: List<F64> } where values.size == sectors * rows

pub fn Field.new() -> Field { Field { values: List.filled(sectors * rows, 0.0) } }

// A value for each cell. The spare row repeats the last layer.
pub fn Field.of_cells(value: fn(Int, Int) -> F64) -> Field {
  var field = Field()
  for sector in 0..sectors {
    for layer in 0..layers { field.set(sector, layer, value(sector, layer)) }
    field.set(sector, layers, field.at(sector, layers - 1))
  }

  field
}

// Sectors wrap around the planet. Past the top or the bottom, this is the nearest row.
inline fn index(sector: Int, row: Int) -> Int {
  (sector & (sectors - 1)) * rows + row.clamp(0, rows - 1)
}

pub inline fn Field.at(self, sector: Int, row: Int) -> F64 { @values[index(sector, row)] }

pub inline fn Field.set(edit self, sector: Int, row: Int, value: F64) {
  @values[index(sector, row)] = value
}

pub inline fn Field.add(edit self, sector: Int, row: Int, change: F64) {
  @values[index(sector, row)] += change
}

pub inline fn Field.around(self, sector: Int, row: Int) -> F64 {
  @at(sector - 1, row) + @at(sector + 1, row) + @at(sector, row - 1) + @at(sector, row + 1)
}

pub fn Field.scale(edit self, factor: F64) {
  for edit value in @values { value *= factor }
}

// This is an array and not a List, for the reason that StoredPlanet gives.
pub type StoredField { values: [F64; sectors * rows] }

pub fn Field.store(self) -> StoredField {
  claim identical(result.restore(), self)

  var values = [0.0; sectors * rows]
  for k, value in @values { values[k] = value }
  StoredField { values }
}

pub fn StoredField.restore(self) -> Field {
  Field { values: List.filled_by(sectors * rows, k => @values[k]) }
}
