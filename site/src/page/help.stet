// The keyboard's shortcuts, and a dialog that explains the world.
import icons { Icon }
import widgets/dialog { Dialog }
import widgets/shortcuts { Command }
import ./controls
import ./hand
import ./viewer_chart
import ./zoom

type Action = cool | warm | stir | pause | faster | zoom | undo | redo | help

const commands = [
  Command { id: Action.cool, label: "Cool", keys: "c" },
  Command { id: Action.warm, label: "Warm", keys: "w" },
  Command { id: Action.stir, label: "Stir", keys: "s" },
  Command { id: Action.pause, label: "Pause", keys: "p" },
  Command { id: Action.faster, label: "Faster", keys: "f" },
  Command { id: Action.zoom, label: "Close up, or back", keys: "z" },
  Command { id: Action.undo, label: "Undo a change to the chart", keys: "mod+z" },
  Command { id: Action.redo, label: "Redo it", keys: "mod+shift+z" },
  Command { id: Action.help, label: "About", keys: "?" },
]

var listener = shortcuts.Listener()
var is_open = false

pub fn press(event: KeyEvent) {
  chosen = @listener.press(event, commands) else return
  if event.repeat { return }
  match chosen {
    :cool => hand.pick_up(:cool)
    :warm => hand.pick_up(:warm)
    :stir => hand.pick_up(:stir)
    :pause => controls.toggle(:paused)
    :faster => controls.toggle(:fast)
    :zoom => zoom.toggle()
    :undo => viewer_chart.ask(:undo)
    :redo => viewer_chart.ask(:redo)
    :help => @is_open = true
  }
}

pub view About() {
  <button class="icon about" aria-label="About" data-tip="About" on.click={@is_open = true}>
    <Icon name={icons.info}/>
  </button>
  if @is_open {
    <Dialog aria-label="About Diamond Rain" on.close={@is_open = false}>
      <Story/>
      <shortcuts.Sheet commands={commands}/>
      <footer><button class="primary" on.click={@is_open = false}>"Close"</button></footer>
    </Dialog>
  }
}

view Story() {
  // A dialog scrolls to whatever has the focus, which would otherwise be Close.
  <h2 tabindex="-1" autofocus>"Diamond Rain"</h2>
  <p>
    "Scientists suspect that diamonds fall inside planets like Neptune. This planet is made up, "
    "and so are its numbers."
  </p>
  <p>
    "Where the chart says so, carbon crystallizes and sinks, warming what it falls through. Deeper "
    "down it dissolves again, into a heavy layer that traps the core's heat until it boils over."
  </p>
  <p>
    "Try this. Play past 1:00, go back to 0:10 on the timeline, and press Start from here. Choose "
    "Sealed, and play past 1:00 again. Watch a carbon-rich layer build, and compare the heat that "
    "it traps with Before."
  </p>
  <p>"When the rain thins, press Cold snap to chill the whole planet for ten seconds."</p>
  <p>"Scroll or pinch to zoom, and drag with two fingers or the right button to look around."</p>
  <p>
    "With a keyboard, Tab to the planet. Then the arrows move, Enter presses, and + and − zoom. "
    "On the timeline, Left and Right go one moment, Home goes to the oldest, and End returns to now."
  </p>
}
