// What the viewer's touch does to the planet. It changes heat and motion, and leaves it to the
// chart to say what becomes of the carbon.
import ../rules/column { layers }
import ../rules/mantle { Mantle, is_nowhere_warmer, sectors }
import ./climate
import ./field { Field }

pub type Tool = cool | warm | stir

// These are all in cells. `along` and `down` say how far the hand has just moved.
pub data Touch {
  tool: Tool,
  sector: F64,
  layer: F64,
  reach: F64,
  along: F64 = 0.0,
  down: F64 = 0.0,
}

// From 1 at the middle of the touch to 0 at its edge.
fn Touch.strength(self, sector: Int, layer: Int) -> F64 {
  half_way = F64(sectors / 2)
  across = (F64(sector) + 0.5 - @sector + half_way).floor_mod(F64(sectors)) - half_way
  depth = F64(layer) + 0.5 - @layer
  max(1.0 - (across * across + depth * depth) / (@reach * @reach), 0.0)
}

// Whether any cell is under the touch, which the nearest one would be.
pub fn Touch.is_on_mantle(self) -> Bool {
  @strength(@sector.to_int_clamped(0, sectors), @layer.to_int_clamped(0, layers - 1)) > 0.0
}

// Takes the cells under the touch toward a warmth, most of the way in a second. Those that are
// already beyond it are left alone.
pub fn Touch.pull(self, edit mantle: Mantle, goal: F64, seconds: F64) {
  claim if @tool == :cool { is_nowhere_warmer(mantle, old mantle) }
  claim if @tool != :cool { is_nowhere_warmer(old mantle, mantle) }

  for sector in 0..sectors {
    for layer in 0..layers {
      invariant if @tool == :cool { is_nowhere_warmer(mantle, old mantle) }
      invariant if @tool != :cool { is_nowhere_warmer(old mantle, mantle) }

      strength = @strength(sector, layer)
      if strength > 0.0 {
        fraction = min(strength * seconds * 4.0, 1.0)
        change = climate.heat_of((goal - climate.warmth(mantle, sector, layer)) * fraction)
        is_short_of_goal = if @tool == :cool { change < 0 } else { change > 0 }
        if is_short_of_goal { mantle.warm(sector, layer, change) }
      }
    }
  }
}

pub fn Touch.footprint(self) -> Field {
  Field.of_cells((sector, layer) => @strength(sector, layer))
}
