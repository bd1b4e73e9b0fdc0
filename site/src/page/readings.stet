// What the page says about the planet, and about the cell under the pointer or the mark.
import shading { Vec2 }
import ../planet/climate
import ../planet/planet { Planet }
import ../rules/cell { Cell }
import ../rules/chart { Pressure, Tile, gigapascal, kelvin, tile_for }
import ../rules/column { Layer }
import ../rules/mantle { Mantle, sectors, total_carbon }
import ../rules/survey { Carbon }
import ./chart_editor
import ./finger
import ./weather

pub data Probe { cell: Cell, pressure: Pressure }

pub fn Probe.tile(self) -> Tile { tile_for(@pressure, @cell.heat) }

pub var census: List<(Tile, Int)> = []
pub var probe: Probe? = none
var carbon = Carbon { dissolved: total_carbon, crystal: 0 }
var weather_report = ""

pub fn survey_planet(planet: Planet) {
  @census = survey.census(planet.mantle)
  @carbon = survey.count_carbon(planet.mantle)
  @weather_report = weather.describe(climate.season(planet.age), planet.mantle)
}

pub fn probe_place(mantle: Mantle, place: Vec2?) { @probe = probe_at(mantle, place) }

fn probe_at(mantle: Mantle, place: Vec2?) -> Probe? {
  at = try place
  layer = try Layer.of(at.y.floor().to_int_clamped())
  column = mantle.columns[at.x.to_int_clamped(0, sectors - 1)]
  Probe { cell: column.cells[layer], pressure: column.pressure(layer) }
}

fn percent(part: Int, whole: Int) -> F64 { F64(part) * 100.0 / F64(whole) }

pub view Weather() {
  <p class="weather">{@weather_report}</p>
}

pub view Ledger() {
  <section aria-labelledby="ledger-title">
    <h2 id="ledger-title">"Carbon" <small>"In parts"</small></h2>
    <div class="bar" aria-hidden="true">
      <div style.width="{percent(@carbon.crystal, total_carbon)}%"></div>
    </div>
    <dl class="ledger">
      <dt>"Diamond"</dt>
      <dd>{@carbon.crystal.with_commas()}</dd>
      <dt>"Dissolved"</dt>
      <dd>{@carbon.dissolved.with_commas()}</dd>
      <dt>"Total"</dt>
      <dd>{(@carbon.crystal + @carbon.dissolved).with_commas()}</dd>
    </dl>
  </section>
}

pub view CellReading() {
  <div class="cell-reading" class.in-sight={finger.is_reading and @probe is not none}>
    if @probe is some(probe) {
      cell = probe.cell
      shares = survey.percentages(cell)
      verdict = chart_editor.label_of(chart_editor.current.at(probe.tile()))
      <p>
        "{probe.pressure / gigapascal} GPa and {(cell.heat / kelvin).with_commas()} K: "
        <strong>{verdict}</strong>
      </p>
      <p class="muted">
        "{shares.crystal}% diamond, {shares.dissolved}% dissolved, {shares.fluid}% fluid"
      </p>
    } else {
      <p class="muted">
        "The dots are the planet's cells. Point at the planet to find one on the chart."
      </p>
    }
  </div>
}
