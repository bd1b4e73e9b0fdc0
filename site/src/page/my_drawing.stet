// The one drawing that the browser keeps.
import storage
import ../rules/chart { Chart }

const storage_key = "drawing"

live slot = storage.slot(storage_key, Chart.filled(:hold), on.outside_change: @is_dropped = false)

// The slot holds on to a drawing that the browser had no room for, and can't be told to let go.
var is_dropped = false

pub live kept: Chart? = if @is_dropped { none } else { @slot.found }

pub fn keep(drawing: Chart?) {
  if drawing is some(drawn) {
    @slot.set(drawn)
  } else {
    _ = Storage.set(:local, storage_key, none)
    @slot.read_again()
  }

  @is_dropped = drawing is none
}

// If the browser has anything but `from`, another tab has drawn since, and its work is left alone.
pub fn exchange(from: Chart?, to: Chart?) {
  if @kept == from { keep(to) }
}
