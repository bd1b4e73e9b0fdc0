// What the viewer's touch does to the planet. It changes heat and motion, and leaves it to the
// chart to say what becomes of the carbon.
import ../rules/column { Layer, layers }
import ../rules/mantle { Mantle, Sector, is_nowhere_warmer, sectors }
import ./climate { heat_toward }
import ./field { Field }

pub type Tool = cool | warm | stir

// Each of these is a warmth, in kelvins above a layer's resting temperature.
const cool_goal = -1500.0
const warm_goal = 2800.0

// The heat that takes a cell this fraction of the way to the tool's goal. A cell that's already
// beyond the goal gets none.
fn Tool.heat_for(self, mantle: Mantle, sector: Sector, layer: Layer, fraction: F64) -> Int {
  match self {
    :cool => min(heat_toward(mantle, sector, layer, cool_goal, fraction), 0)
    :warm => max(heat_toward(mantle, sector, layer, warm_goal, fraction), 0)
    :stir => 0
  }
}

// These are all in cells. `along` and `down` say how far the hand has just moved.
pub data Touch {
  tool: Tool,
  sector: F64,
  layer: F64,
  reach: F64,
  along: F64 = 0.0,
  down: F64 = 0.0,
}

// From 1 at the middle of the touch to 0 at its edge.
fn Touch.strength(self, sector: Int, layer: Int) -> F64 {
  half_way = F64(sectors / 2)
  across = (F64(sector) + 0.5 - @sector + half_way).floor_mod(F64(sectors)) - half_way
  depth = F64(layer) + 0.5 - @layer
  max(1.0 - (across * across + depth * depth) / (@reach * @reach), 0.0)
}

// Whether any cell is under the touch, which the nearest one would be.
pub fn Touch.is_on_mantle(self) -> Bool {
  @strength(@sector.to_int_clamped(0, sectors), @layer.to_int_clamped(0, layers - 1)) > 0.0
}

// Takes the cells under the touch toward its tool's goal, most of the way in a second.
pub fn Touch.pull(self, edit mantle: Mantle, seconds: F64) {
  claim if @tool != :warm { is_nowhere_warmer(mantle, old mantle) }
  claim if @tool != :cool { is_nowhere_warmer(old mantle, mantle) }

  for sector in 0..sectors {
    for layer in 0..layers {
      invariant if @tool != :warm { is_nowhere_warmer(mantle, old mantle) }
      invariant if @tool != :cool { is_nowhere_warmer(old mantle, mantle) }

      strength = @strength(sector, layer)
      if strength > 0.0 {
        fraction = min(strength * seconds * 4.0, 1.0)
        mantle.warm(sector, layer, @tool.heat_for(mantle, sector, layer, fraction))
      }
    }
  }
}

pub fn Touch.footprint(self) -> Field {
  Field.of_cells((sector, layer) => @strength(sector, layer))
}
