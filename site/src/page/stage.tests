import test_tabs
import test_tabs { becomes_true, css, open_tab, wait }
import ../helpers { arc, is_diamond, ledger, open_first_planet, point_at, wait_for_readings, watch }

with test_tabs

test "a browser with no GPU is told so" {
  tab = open_tab("/")
  wait(100ms)
  expect tab.is_visible("This page needs a browser that has WebGPU.")
}

test "the same planet comes back after the GPU is lost" {
  set_time_limit(3m)
  tab = open_first_planet(is_paused: false)
  wait(1s)
  tab.click("Pause")
  wait_for_readings()
  before = ledger(tab)
  tab.lose_gpu(missing_for: 3s)
  wait(2500ms)
  expect tab.is_visible("Waiting for the GPU to come back…")
  watch(tab, 3s)
  expect ledger(tab) == before
  expect arc(tab, 0.7, count: 300).any(is_diamond)
}

test "the planet plays on if the GPU is lost and found again while the tab is hidden" {
  set_time_limit(3m)
  tab = open_first_planet(is_paused: false)
  wait(500ms)
  tab.hide()
  before = ledger(tab)
  tab.lose_gpu(missing_for: 1s)
  wait(10s)
  tab.show()
  wait(1s)
  expect ledger(tab)[0] != before[0]
}

type Mishap = hide | show | lose_gpu | lose_gpu_briefly | leave_alone

test "the same planet is drawn after any two mishaps, in either order" {
  set_time_limit(10m)
  tab = open_first_planet(is_paused: false)
  tab.click("Pause")
  tab.set_frame_rate(1)
  wait(3s)
  before = ledger(tab)
  for first in [Mishap.hide, :lose_gpu, :lose_gpu_briefly] {
    for second in Mishap.all.filter(other => other != first) {
      for mishap in [first, second, :leave_alone, :show] {
        match mishap {
          :hide => tab.hide()
          :show => tab.show()
          :lose_gpu => tab.lose_gpu(missing_for: 3s)
          :lose_gpu_briefly => tab.lose_gpu(missing_for: 0s)
          :leave_alone => wait(5s)
        }

        wait(1s)
      }

      // Only a frame that's played can take a reading.
      for (out, readings) in [(0.7, 1), (0.1, 0)] {
        point_at(tab, (out, 3.0))
        expect becomes_true(6s, () => tab.count(css(".probe")) == readings)
      }

      expect ledger(tab) == before
    }
  }

  tab.set_frame_rate(10)
  watch(tab, 1s)
  expect arc(tab, 0.7, count: 300).any(is_diamond)
}
