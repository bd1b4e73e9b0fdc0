// The picture of the record, with time across and the layers down.
import browser
import widgets/list_keys
import ../picture/strata
import ../record/record { Deed, Record }
import ../rules/column { layers }
import ./lens_picker
import ./past
import ./timeline { clock_text }
import ./timeline_scale { Scale, diamond_ceiling }
import ./weather

fn press_key(event: KeyEvent) {
  if event.ctrl or event.alt or event.meta { return }
  match list_keys.move_for(event.key, :row) {
    some(:previous) => past.look_earlier()
    some(:next) => past.look_later()
    some(:first) => past.look_near(0)
    some(:last) => past.return_to_present()
    else => return
  }

  event.prevent_default()
}

// The pointer that's dragging, and the moment that was shown before it came down.
data Drag { pointer: Int, began_at: Size? }

pub view Plot(record: Record) {
  live diamonds = record.seconds.map(second => second.figures.diamond)
  live diamonds_before = record.before_from_first().map(figures => figures.diamond)
  live scale = Scale(record.first, record.first + max(@diamonds.size, @diamonds_before.size) - 1)
  live ceiling = diamond_ceiling((@diamonds + @diamonds_before).max() else 0)
  var drag: Drag? = none

  fn press(event: PointerEvent) {
    if event.button != 0 { return }
    @drag = Drag { pointer: event.id, began_at: past.viewed }
    move(event)
  }

  fn move(event: PointerEvent) {
    if @drag?.pointer == event.id {
      past.look_near(@scale.time_at(event.x / max(event.width, 1.0)))
    }
  }

  // The browser takes over a swipe that turns out to be a scroll of the panel.
  fn cancel(event: PointerEvent) {
    if @drag is some(drag) and drag.pointer == event.id {
      if drag.began_at is some(time) { past.look_near(time) } else { past.return_to_present() }
      @drag = none
    }
  }

  <div class="graph">
    <div class="depth-axis" aria-hidden="true">"Depth →"</div>
    <div
      id="plot"
      class="plot"
      role="slider"
      aria-label="Timeline"
      aria-valuemin={record.first}
      aria-valuemax={record.latest()}
      aria-valuenow={past.time}
      aria-valuetext="{clock_text(past.time)}, {if past.is_shown { "in the past" } else { "now" }}"
      tabindex="0"
      on.pointerdown={press(event)}
      on.pointermove={move(event)}
      on.pointerup={if @drag?.pointer == event.id { @drag = none }}
      on.pointercancel={cancel(event)}
      on.keydown={press_key(event)}
    >
      <div class="seasons">
        for spell in @scale.seasons() key spell.until {
          <span class={spell.season.name} style.width="{@scale.width(spell.until - spell.from)}%">
            {weather.name_of(spell.season)}
          </span>
        }
      </div>
      <div class="layers">
        <Layers record={record} scale={@scale}/>
        <svg viewBox="{@scale.first} 0 {@scale.span} {@ceiling * 10}" preserveAspectRatio="none">
          if not @diamonds_before.is_empty() {
            points_before = line(record.first, @diamonds_before, @ceiling)
            <polyline class="before-casing" points={points_before}/>
            <polyline class="before-line" points={points_before}/>
          }
          points = line(record.first, @diamonds, @ceiling)
          <polyline class="casing" points={points}/>
          <polyline class="diamond-line" points={points}/>
        </svg>
        across = @scale.percent(record.latest())
        down = 100.0 - F64(record.at(record.latest()).figures.diamond * 10) / F64(@ceiling)
        <span
          class="tag"
          class.leftward={across > 75.0}
          class.downward={down < 50.0}
          style.left="{across}%"
          style.top="{down}%"
        >
          "Diamond"
        </span>
      </div>
      <div class="deeds">
        for k, second in record.seconds key record.first + k {
          for deed in second.deeds {
            <i
              class="deed by-{deed.name}"
              data-time={clock_text(record.first + k)}
              style.left="{@scale.percent(record.first + k)}%"
              style.width="{@scale.width(1)}%"
            ></i>
          }
        }
      </div>
      <div class="ticks">
        for time in @scale.ticks() {
          <span style.left="{@scale.percent(time)}%">{clock_text(time)}</span>
        }
      </div>
      <div
        class="needle"
        class.past={past.is_shown}
        style.left="{@scale.percent(past.time)}%"
      ></div>
    </div>
    <div class="diamond-axis" aria-hidden="true"><span>"{@ceiling}%"</span><span>"0%"</span></div>
  </div>
}

// The points of a line through these amounts of diamond, which are a second apart.
fn line(first: Int, diamonds: [Int], ceiling: Int) -> Text {
  List.filled_by(diamonds.size, k => "{first + k},{ceiling * 10 - diamonds[k]}").join(" ")
}

// Each second is a column of pixels, whose middle is at its time.
view Layers(record: Record, scale: Scale) {
  var surface: HTMLCanvasElement? = none
  live pixels = strata.pixels(record.seconds, lens_picker.lens)

  task paint {
    run while @surface is some(canvas)
    restart on @pixels

    // A canvas that's said to be read often is kept off the GPU, and so isn't wiped if that's lost.
    pen = canvas.get_context("2d", will_read_frequently: true) else return
    canvas.width = @pixels.size / layers / 4
    pen.put_image_data(ImageData(Uint8ClampedArray(@pixels), canvas.width), 0, 0)
  }

  <canvas
    aria-hidden="true"
    height={layers}
    style.left="{scale.width(1) / -2.0}%"
    style.width="{scale.width(record.seconds.size)}%"
    on.mount={@surface = element}
  ></canvas>
}

table label_of(deed: Deed) -> Str {
  :chart   => "Chart"
  :climate => "Climate"
  :touch   => "Touch"
}

pub view Key(has_before: Bool) {
  <ul class="key">
    if lens_picker.lens == :heat {
      <li><i class="ramp hot"></i>"Heat"</li>
    } else {
      <li><i class="ramp rich"></i>"Carbon"</li>
    }
    <li><i class="stroke"></i>"Diamond"</li>
    if has_before { <li><i class="stroke faint"></i>"Before"</li> }
    <li class="lead">"Your changes:"</li>
    for deed in Deed.all {
      <li><i class="by-{deed.name}"></i>{label_of(deed)}</li>
    }
  </ul>
}
