import test_tabs
import test_tabs { open_tab, wait }
import ../helpers { arc, is_diamond, ledger, open_world, watch }

with test_tabs

test "a browser with no GPU is told so" {
  tab = open_tab("/")
  wait(100ms)
  expect tab.is_visible("This page needs a browser that has WebGPU.")
}

test "the same planet comes back after the GPU is lost" {
  set_time_limit(3m)
  tab = open_world()
  wait(1s)
  tab.click("Pause")
  wait(400ms)
  before = ledger(tab)
  tab.lose_gpu(missing_for: 3s)
  wait(2500ms)
  expect tab.is_visible("Waiting for the GPU to come back…")
  watch(tab, 3s)
  expect ledger(tab) == before
  expect arc(tab, 0.7, count: 300).any(is_diamond)
}

test "the planet plays on if the GPU is lost and found again while the tab is hidden" {
  set_time_limit(3m)
  tab = open_world()
  wait(500ms)
  tab.hide()
  before = ledger(tab)
  tab.lose_gpu(missing_for: 1s)
  wait(10s)
  tab.show()
  wait(1s)
  expect ledger(tab)[0] != before[0]
}
