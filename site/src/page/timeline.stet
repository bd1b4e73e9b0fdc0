// The timeline: the clock, the two figures, and a picture of the record.
import ../record/figures { Figures }
import ./past
import ./timeline_plot { Key, Plot }

pub fn clock_text(time: Int) -> Text { "{time / 60}:{(time % 60).zero_pad(2)}" }

fn diamond_text(figures: Figures) -> Text { "{figures.diamond / 10}.{figures.diamond % 10}%" }

fn heat_text(figures: Figures) -> Text { "{figures.deep_heat.with_commas()} K" }

expect [0, 59, 322, 3600].map(clock_text) == ["0:00", "0:59", "5:22", "60:00"]

expect [0, 80, 1000].map(diamond => diamond_text(Figures { diamond, deep_heat: 0 }))
  == ["0.0%", "8.0%", "100.0%"]

// The button that was pressed is disabled in the present, so it hands on the focus.
fn leave_past() {
  past.return_to_present()
  Window.focus("plot")
}

pub view Timeline() {
  <section class="timeline" class.past={past.is_shown} aria-label="The record">
    <header>
      <p class="when">
        <span class="clock" role="timer">{clock_text(past.time)}</span>
        <small>
          if past.is_shown { "In the past" } else { "Drag to look back" }
        </small>
      </p>
      if past.kept is some(record) {
        figures = record.at(past.time).figures
        <dl>
          <Figure name="Carbon as diamond" now={diamond_text(figures)}/>
          <Figure name="Heat of lowest 8 layers" now={heat_text(figures)}/>
        </dl>
      }
      <div class="buttons">
        <button class="small" disabled={not past.is_shown} on.click={leave_past()}>"Now"</button>
      </div>
    </header>
    if past.kept is some(record) {
      <Plot record={record}/>
      <Key/>
    }
  </section>
}

view Figure(name: Str, now: Str) {
  <div>
    <dt>{name}</dt>
    <dd><span class="figure">{now}</span></dd>
  </div>
}
