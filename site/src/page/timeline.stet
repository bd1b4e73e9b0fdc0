// The timeline: the clock, the two figures, and a picture of the record.
import ../record/figures { Figures }
import ./past
import ./timeline_plot { Key, Plot }

pub fn clock_text(time: Int) -> Text { "{time / 60}:{(time % 60).zero_pad(2)}" }

fn diamond_text(figures: Figures) -> Text { "{figures.diamond / 10}.{figures.diamond % 10}%" }

fn heat_text(figures: Figures) -> Text { "{figures.deep_heat.with_commas()} K" }

expect [0, 59, 322, 3600].map(clock_text) == ["0:00", "0:59", "5:22", "60:00"]

expect [0, 80, 1000].map(diamond => diamond_text(Figures { diamond, deep_heat: 0 }))
  == ["0.0%", "8.0%", "100.0%"]

// The button that was pressed is disabled in the present, and so can't keep the focus.
fn hand_on_focus() { Window.focus("plot") }

pub view Timeline() {
  <section class="timeline" class.past={past.is_shown} aria-label="The record">
    <header>
      <p class="when">
        <span class="clock" role="timer">{clock_text(past.time)}</span>
        <small>
          if past.is_shown { "In the past" } else { "Drag to look back" }
        </small>
      </p>
      if past.record is some(record) {
        (now, before) = (record.at(past.time).figures, record.before_at(past.time))
        <dl>
          <Figure
            name="Carbon as diamond"
            now={diamond_text(now)}
            before={before.map(diamond_text)}
          />
          <Figure
            name="Heat of lowest 8 layers"
            now={heat_text(now)}
            before={before.map(heat_text)}
          />
        </dl>
      }

      <div class="buttons">
        <button
          class="small"
          disabled={not past.is_shown}
          on.click={
            past.return_to_present()
            hand_on_focus()
          }
        >
          "Now"
        </button>
        <button
          class="small start"
          disabled={not past.is_shown}
          on.click={
            past.start_from_here()
            hand_on_focus()
          }
        >
          "Start from here"
        </button>
      </div>
    </header>
    if past.record is some(record) {
      <Plot record={record}/>
      <Key has_before={not record.before_from_first().is_empty()}/>
    }
  </section>
}

view Figure(name: Str, now: Str, before: Text?) {
  <div>
    <dt>{name}</dt>
    <dd>
      <span class="figure">{now}</span>
      if before is some(then) { <span class="before">"Before {then}"</span> }
    </dd>
  </div>
}
