// The choice of how to look at the mantle, with a word on what its colors mean.
import ../picture/lenses { Lens }

pub var lens = Lens.glow

table label_of(choice: Lens) -> Str {
  :glow   => "Glow"
  :heat   => "Heat"
  :carbon => "Carbon"
  :chart  => "Chart"
}

table legend_for(choice: Lens) -> Str {
  :glow   => "Light fluid is blue. Carbon glows violet when cool, and gold when hot."
  :heat   => "Blue is cold and gold is hot, with a line at every 500 K."
  :carbon => "Brighter is richer in carbon, with lines at 5%, 15%, 25% and so on."
  :chart  => "Each cell has the color of its tile on the chart."
}

pub view LensPicker() {
  <section class="lenses" aria-labelledby="lens-title">
    <h2 id="lens-title">"View"</h2>
    <div class="segmented" role="group" aria-labelledby="lens-title">
      for choice in Lens.all {
        <button aria-pressed={@lens == choice} on.click={@lens = choice}>{label_of(choice)}</button>
      }
    </div>
    <p class="legend muted">{legend_for(@lens)}</p>
  </section>
}
