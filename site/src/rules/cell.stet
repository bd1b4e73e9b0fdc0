// One cell of the planet. Every cell holds the same number of parts, and whatever isn't carbon is
// lighter fluid. So when carbon moves one way, as much fluid moves the other.
import ./chart { Heat, Verdict, max_heat }

pub const capacity = 1_000_000

// What one part adds to the pressure below it, in kilopascals.
pub const carbon_weight = 20
pub const fluid_weight = 8

// One part in this many changes at each step.
const forming_steps = 40
const dissolving_steps = 20

pub type Parts = Int where 0 <= it <= capacity

pub data Cell { dissolved: Parts, crystal: Parts, heat: Heat } where dissolved + crystal <= capacity

pub fn Cell.carbon(self) -> Parts { @dissolved + @crystal }

pub fn Cell.fluid(self) -> Parts {
  claim @dissolved + @crystal + result == capacity

  capacity - @carbon()
}

pub fn Cell.weight(self) -> Size {
  // A cell of plain fluid adds 8 GPa, and carbon weighs as much in one form as in the other.
  claim result == 8_000_000 + 12 * (@dissolved + @crystal)

  @carbon() * carbon_weight + @fluid() * fluid_weight
}

// Heat stops at the chart's edges, so that no cell is ever off the chart.
pub fn Cell.warm(edit self, change: Int) { @heat += change.clamp(-@heat, max_heat - @heat) }

// Crystals grow if and only if the verdict is to form and there's carbon for them, and shrink if
// and only if it's to dissolve and there are some. Forming never cools, and dissolving never warms.
// Forming more than a single part releases heat, unless the cell is already as hot as it can be.
pub spec fn obeys(before: Cell, after: Cell, verdict: Verdict) -> Bool {
  after.carbon() == before.carbon()
    and (after.crystal > before.crystal) == (verdict == :form and before.dissolved > 0)
    and (after.crystal < before.crystal) == (verdict == :dissolve and before.crystal > 0)
    and (verdict == :form or after.heat <= before.heat)
    and (verdict == :dissolve or after.heat >= before.heat)
    and (after.crystal <= before.crystal + 1 or after.heat > before.heat or after.heat == max_heat)
}

pub fn Cell.react(edit self, verdict: Verdict) {
  claim obeys(old self, self, verdict)

  // Rounding up lets the last part change too.
  formed = match verdict {
    :form => @dissolved.ceil_div(forming_steps)
    :hold => return
    :dissolve => -@crystal.ceil_div(dissolving_steps)
  }

  self = Cell { dissolved: @dissolved - formed, crystal: @crystal + formed, heat: @heat }
  @warm(latent_heat(formed))
}

// A cell that was all carbon would warm by 600 K as it crystallized.
fn latent_heat(formed: Int) -> Int {
  require -capacity <= formed <= capacity

  formed * 3 / 5
}
