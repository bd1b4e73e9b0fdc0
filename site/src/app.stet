// The page: the planet on its stage, and a panel beside it.
import widgets/tooltips { Tooltips }
import ./page/chart_editor { ChartEditor }
import ./page/controls { ClimateControls }
import ./page/hand { Tools }
import ./page/help { About }
import ./page/lens_picker { LensPicker }
import ./page/readings { Ledger, Weather }
import ./page/stage { Stage }
import ./page/zoom { ZoomButton }

view Page() {
  <main class="dark" on.keydown={help.press(event)}>
    <div class="stage">
      <Stage/>
      <hgroup>
        <h1>"Diamond Rain"</h1>
        <p>"Inside an imagined ice giant"</p>
        <Weather/>
      </hgroup>
      <About/>
      <footer><Tools/><ZoomButton/></footer>
    </div>
    <aside>
      <ChartEditor/>
      <ClimateControls/>
      <LensPicker/>
      <Ledger/>
    </aside>
    <Tooltips/>
  </main>
}
