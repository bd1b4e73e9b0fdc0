// The page: the planet on its stage, and a panel beside it.
import widgets/tooltips { Tooltips }
import ./page/chart_editor { ChartEditor }
import ./page/chart_history { ChartHistory }
import ./page/controls { ClimateControls }
import ./page/help { About }
import ./page/lens_picker { LensPicker }
import ./page/past
import ./page/readings { Ledger, Weather }
import ./page/show { Show }
import ./page/stage { Stage }
import ./page/timeline { Timeline }
import ./page/tools { Tools }
import ./page/viewer_chart
import ./page/zoom { ZoomButton }
import ./planet/cold_snap
import ./planet/planet { Planet }
import ./record/record { Record }
import ./rules/mantle { Mantle }

// Only these two step the planet, and each of them claims to use the chart that's on the page.
claim never uses Planet.step except [Show.new, Show.advance]

// Apart from Start from here, the chart changes only by a request, which is refused in the past.
claim never uses ChartHistory.change except [viewer_chart.ask, past.start_from_here]
claim never uses ChartHistory.paint except [viewer_chart.ask]
claim never uses ChartHistory.undo except [viewer_chart.ask]
claim never uses ChartHistory.redo except [viewer_chart.ask]

// The record only grows with the planet's steps, and is only cut short by Start from here.
claim never uses Record.add except [Show.advance]
claim never uses Record.start_from except [past.start_from_here]

// Only a step chills the planet, and only the steps that the page plays use up a snap.
claim never uses cold_snap.chill except [Planet.step]
claim never uses controls.count_step except [Show.take_steps]

// Crystals form, dissolve and fall in a step, and nowhere else.
claim never uses Mantle.react except [Planet.step]
claim never uses Mantle.sink except [Planet.step]

view Page() {
  <main class="dark" on.keydown={help.press(event)}>
    <div class="stage" class.past={past.is_shown}>
      <Stage/>
      <hgroup>
        <h1>"Diamond Rain"</h1>
        <p>"Inside an imagined ice giant"</p>
        <Weather/>
      </hgroup>
      <About/>
      <footer><Tools/><ZoomButton/></footer>
    </div>
    <aside>
      <Timeline/>
      <ChartEditor/>
      <ClimateControls/>
      <Ledger/>
      <LensPicker/>
    </aside>
    <Tooltips/>
  </main>
}
