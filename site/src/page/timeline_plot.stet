// The picture of the record, with time across and the layers down.
import browser
import ../picture/strata
import ../record/record { Deed, Record }
import ../rules/column { layers }
import ./lens_picker
import ./timeline { clock_text }
import ./timeline_scale { Scale, diamond_ceiling }
import ./weather

pub view Plot(record: Record) {
  live scale = Scale(record.first, record.latest())
  live diamonds = record.seconds.map(second => second.figures.diamond)
  live ceiling = diamond_ceiling(@diamonds.max() else 0)

  <div class="graph">
    <div class="depth-axis" aria-hidden="true">"Depth →"</div>
    <div class="plot">
      <div class="seasons">
        for spell in @scale.seasons() key spell.until {
          <span class={spell.season.name} style.width="{@scale.width(spell.until - spell.from)}%">
            {weather.name_of(spell.season)}
          </span>
        }
      </div>
      <div class="layers">
        <Layers record={record} scale={@scale}/>
        <svg viewBox="{@scale.first} 0 {@scale.span} {@ceiling * 10}" preserveAspectRatio="none">
          points = line(record.first, @diamonds, @ceiling)
          <polyline class="casing" points={points}/>
          <polyline class="diamond-line" points={points}/>
        </svg>
      </div>
      <div class="deeds">
        for k, second in record.seconds key record.first + k {
          for deed in second.deeds {
            <i
              class="deed by-{deed.name}"
              data-time={clock_text(record.first + k)}
              style.left="{@scale.percent(record.first + k)}%"
              style.width="{@scale.width(1)}%"
            ></i>
          }
        }
      </div>
      <div class="ticks">
        for time in @scale.ticks() {
          <span style.left="{@scale.percent(time)}%">{clock_text(time)}</span>
        }
      </div>
    </div>
    <div class="diamond-axis" aria-hidden="true"><span>"{@ceiling}%"</span><span>"0%"</span></div>
  </div>
}

// The points of a line through these amounts of diamond, which are a second apart.
fn line(first: Int, diamonds: [Int], ceiling: Int) -> Text {
  List.filled_by(diamonds.size, k => "{first + k},{ceiling * 10 - diamonds[k]}").join(" ")
}

// Each second is a column of pixels, whose middle is at its time.
view Layers(record: Record, scale: Scale) {
  var surface: HTMLCanvasElement? = none
  live pixels = strata.pixels(record.seconds, lens_picker.lens)

  task paint {
    run while @surface is some(canvas)
    restart on @pixels

    // A canvas that's said to be read often is kept off the GPU, and so isn't wiped if that's lost.
    pen = canvas.get_context("2d", will_read_frequently: true) else return
    canvas.width = @pixels.size / layers / 4
    pen.put_image_data(ImageData(Uint8ClampedArray(@pixels), canvas.width), 0, 0)
  }

  <canvas
    aria-hidden="true"
    height={layers}
    style.left="{scale.width(1) / -2.0}%"
    style.width="{scale.width(record.seconds.size)}%"
    on.mount={@surface = element}
  ></canvas>
}

table label_of(deed: Deed) -> Str {
  :chart   => "Chart"
  :climate => "Climate"
  :touch   => "Touch"
}

pub view Key() {
  <ul class="key">
    if lens_picker.lens == :heat {
      <li><i class="ramp hot"></i>"Heat"</li>
    } else {
      <li><i class="ramp rich"></i>"Carbon"</li>
    }
    <li><i class="stroke"></i>"Diamond"</li>
    <li class="lead">"Your changes:"</li>
    for deed in Deed.all {
      <li><i class="by-{deed.name}"></i>{label_of(deed)}</li>
    }
  </ul>
}
