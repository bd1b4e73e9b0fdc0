// The currents that buoyancy drives. They're kept as a stream function at the cells' corners, and
// the flow through a wall is the difference between its two ends. So as much flows out of each cell
// as flows in. Speeds are in cells per step.
import ../rules/column { Layer, layers }
import ../rules/mantle { Sector, sectors }
import ./field { Field, StoredField }

const viscosity = 0.1
const drag = 0.011

// Any faster, and carrying things from cell to cell would be unstable.
pub const speed_limit = 0.45

// Going over that limit slows the whole planet, so stirring stops well short of it.
const fastest_stir = 0.22

// `spin` is the vorticity. Both fields stay zero along the cloud tops and the core, so nothing
// flows through those.
pub type Currents { spin: Field, stream: Field }

pub fn Currents.new() -> Currents { Currents { spin: Field(), stream: Field() } }

pub type StoredCurrents { spin: StoredField, stream: StoredField }

pub fn Currents.store(self) -> StoredCurrents {
  StoredCurrents { spin: @spin.store(), stream: @stream.store() }
}

pub fn StoredCurrents.restore(self) -> Currents {
  Currents { spin: @spin.restore(), stream: @stream.restore() }
}

// The flow into a cell from the sector before it.
pub inline fn Currents.along(self, sector: Int, layer: Int) -> F64 {
  @stream.at(sector, layer + 1) - @stream.at(sector, layer)
}

// The flow into a cell from the layer above it.
pub inline fn Currents.down(self, sector: Int, layer: Int) -> F64 {
  @stream.at(sector, layer) - @stream.at(sector + 1, layer)
}

// `lift` is how hard each cell is pushed upward.
pub fn Currents.step(edit self, lift: Field) {
  var spin = Field()
  for sector in 0..sectors {
    for row in 1..layers { spin.set(sector, row, @next_spin(lift, sector, row)) }
  }

  @spin = spin

  // The stream changes little from step to step, so a few sweeps keep up with it.
  for _ in 0..3 { @relax_stream() }
  @limit_speed()
}

// Speeds up the fluid in a patch, in proportion to `patch`. That adds spin along the patch's sides.
pub fn Currents.push(edit self, patch: Field, along: F64, down: F64) {
  for sector in 0..sectors {
    for row in 1..layers {
      rightward = patch.at(sector, row) - patch.at(sector - 1, row)
      downward = patch.at(sector, row) - patch.at(sector, row - 1)
      @spin.add(sector, row, down * rightward - along * downward)
    }
  }
}

// Pushes a patch, but only until it's moving that way as fast as stirring can make it.
pub fn Currents.stir(edit self, patch: Field, along: F64, down: F64) {
  force = along.hypot(down)
  if force == 0.0 { return }
  var speed = 0.0
  for sector in 0..sectors {
    for layer in 0..layers {
      if patch.at(sector, layer) > 0.0 {
        speed = max(speed, (@along(sector, layer) * along + @down(sector, layer) * down) / force)
      }
    }
  }

  share = ((fastest_stir - speed) / force).clamp(0.0, 1.0)
  @push(patch, along * share, down * share)

  // The next push has to feel this one, even if no step comes between them.
  for _ in 0..6 { @relax_stream() }
}

// A corner is turned by any difference in lift between its two sides. Its spin also drifts with the
// flow, spreads and fades.
fn Currents.next_spin(self, lift: Field, sector: Sector, row: Layer) -> F64 {
  lift_before = lift.at(sector - 1, row - 1) + lift.at(sector - 1, row)
  lift_after = lift.at(sector, row - 1) + lift.at(sector, row)
  along = (@along(sector, row - 1) + @along(sector, row)) / 2.0
  down = (@down(sector - 1, row) + @down(sector, row)) / 2.0
  drift = along * (@spin.at(sector - 1, row) - @spin.at(sector + 1, row))
    + down * (@spin.at(sector, row - 1) - @spin.at(sector, row + 1))
  here = @spin.at(sector, row)
  spread = @spin.around(sector, row) - 4.0 * here
  here * (1.0 - drag) + (lift_before - lift_after + drift) / 2.0 + spread * viscosity
}

// One sweep of successive over-relaxation, toward the stream whose curl is the spin.
fn Currents.relax_stream(edit self) {
  for sector in 0..sectors {
    for row in 1..layers {
      goal = (@stream.around(sector, row) + @spin.at(sector, row)) / 4.0
      @stream.add(sector, row, (goal - @stream.at(sector, row)) * 1.7)
    }
  }
}

pub fn Currents.top_speed(self) -> F64 {
  var fastest = 0.0
  for sector in 0..sectors {
    for layer in 0..layers {
      fastest = max(fastest, @along(sector, layer).abs() + @down(sector, layer).abs())
    }
  }

  fastest
}

// Slowing the whole planet alike keeps each cell's inflow equal to its outflow.
fn Currents.limit_speed(edit self) {
  fastest = @top_speed()
  if fastest <= speed_limit { return }
  @spin.scale(speed_limit / fastest)
  @stream.scale(speed_limit / fastest)
}
