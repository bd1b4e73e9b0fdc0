// How the tools look: their buttons, their hints, and the halo that shows how far they reach.
import icons { Icon }
import shading { Rgb, rgb }
import ../picture/camera { Camera }
import ../picture/halo { Halo }
import ../planet/brush { Tool }
import ./hand
import ./past
import ./press_path { reach }

pub fn halo(camera: Camera) -> Halo {
  point = camera.point_under(hand.pointer else return Halo {})
  if point.length() > 1 + reach(camera) { return Halo {} }
  Halo {
    center: point,
    radius: reach(camera),
    color: color_of(hand.tool) * (if hand.is_pressing { 1.6 } else { 0.5 }),
  }
}

table color_of(tool: Tool) -> Rgb {
  :cool => rgb(0.3, 0.7, 1)
  :warm => rgb(1, 0.45, 0.12)
  :stir => rgb(0.6, 0.6, 0.6)
}

table hint_for(tool: Tool) -> Str {
  :cool => "Hold on a glowing plume to chill it into diamonds."
  :warm => "Hold near the core to send up a plume."
  :stir => "Drag through the layers to mix them."
}

pub view Tools() {
  <div class="tools">
    <p class.past={past.is_shown}>
      if past.is_shown {
        "This is the past. Pressing the planet only reads it."
      } else {
        "{hint_for(hand.tool)}"
      }
    </p>
    <div class="segmented" role="group" aria-label="Tool">
      <button aria-pressed={hand.tool == :cool} on.click={hand.pick_up(:cool)}>
        <Icon name={icons.snowflake}/>"Cool"
      </button>
      <button aria-pressed={hand.tool == :warm} on.click={hand.pick_up(:warm)}>
        <Icon name={icons.flame}/>"Warm"
      </button>
      <button aria-pressed={hand.tool == :stir} on.click={hand.pick_up(:stir)}>
        <Icon name={icons.tornado}/>"Stir"
      </button>
    </div>
  </div>
}
