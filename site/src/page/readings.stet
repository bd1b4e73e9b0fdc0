// What the page says about the planet, and about the cell under the pointer or the mark.
import shading { Vec2 }
import ../planet/climate { Season }
import ../planet/planet { Planet }
import ../rules/cell { Cell }
import ../rules/chart { Pressure, Tile, gigapascal, kelvin, tile_for }
import ../rules/column { Layer }
import ../rules/mantle { Mantle, sectors, total_carbon }
import ../rules/survey { Carbon }
import ./chart_editor
import ./controls
import ./finger
import ./past
import ./weather

pub data Probe { cell: Cell, pressure: Pressure }

pub fn Probe.tile(self) -> Tile { tile_for(@pressure, @cell.heat) }

// There's no weather until there's a planet.
data Report { census: List<(Tile, Int)>, carbon: Carbon, weather: (Season, Text)? }

fn Report.new(planet: Planet) -> Report {
  Report {
    census: survey.census(planet.mantle),
    carbon: survey.count_carbon(planet.mantle),
    weather: (climate.season(planet.age), weather.describe(planet.mantle)),
  }
}

var latest_report = Report {
  census: [],
  carbon: Carbon { dissolved: total_carbon, crystal: 0 },
  weather: none,
}

var latest_probe: Probe? = none
var probed_place: Vec2? = none

// A moment's readings don't wait for a frame, so they never lag behind its clock and its chart.
live report = if past.moment is some(moment) { Report(moment.planet()) } else { @latest_report }

pub live probe = if past.moment is some(moment) {
  probe_at(moment.planet().mantle, @probed_place)
} else {
  @latest_probe
}

pub live census = @report.census
live carbon = @report.carbon

// `place` is that of the cell to read.
pub fn read_present(planet: Planet, place: Vec2?) {
  @probed_place = place
  catch_up(planet)
}

pub fn catch_up(planet: Planet) {
  @latest_report = Report(planet)
  @latest_probe = probe_at(planet.mantle, @probed_place)
}

fn probe_at(mantle: Mantle, place: Vec2?) -> Probe? {
  at = try place
  layer = try Layer.of(at.y.floor().to_int_clamped())
  column = mantle.columns[at.x.to_int_clamped(0, sectors - 1)]
  Probe { cell: column.cells[layer], pressure: column.pressure(layer) }
}

fn percent(part: Int, whole: Int) -> F64 { F64(part) * 100.0 / F64(whole) }

pub view Weather() {
  <p class="weather">
    if @report.weather is some((season, rain)) {
      "{weather.heading(season, controls.shown_snap.is_on())}. {rain}"
    }
  </p>
}

pub view Ledger() {
  <section aria-labelledby="ledger-title">
    <h2 id="ledger-title">"Carbon" <small>"In parts"</small></h2>
    <div class="bar" aria-hidden="true">
      <div style.width="{percent(@carbon.crystal, total_carbon)}%"></div>
    </div>
    <dl class="ledger">
      <dt>"Diamond"</dt>
      <dd>{@carbon.crystal.with_commas()}</dd>
      <dt>"Dissolved"</dt>
      <dd>{@carbon.dissolved.with_commas()}</dd>
      <dt>"Total"</dt>
      <dd>{(@carbon.crystal + @carbon.dissolved).with_commas()}</dd>
    </dl>
  </section>
}

pub view CellReading() {
  <div class="cell-reading" class.in-sight={finger.is_reading and @probe is not none}>
    if @probe is some(probe) {
      cell = probe.cell
      shares = survey.percentages(cell)
      verdict = chart_editor.label_of(chart_editor.shown_chart.at(probe.tile()))
      <p>
        "{probe.pressure / gigapascal} GPa and {(cell.heat / kelvin).with_commas()} K: "
        <strong>{verdict}</strong>
      </p>
      <p class="muted">
        "{shares.crystal}% diamond, {shares.dissolved}% dissolved, {shares.fluid}% fluid"
      </p>
    } else {
      <p class="muted">
        "The dots are the planet's cells. Point at the planet to find one on the chart."
      </p>
    }
  </div>
}
