import test_tabs { css, open_blank_tab, wait }

with test_tabs

test "the core, the clouds and space are each where they belong" {
  tab = open_blank_tab()
  tab.add_gpu()
  tab.resize(400, 300)
  tab.visit("/")
  wait(100ms)
  core = tab.color_at(css("canvas"), 200.0, 185.0)
  clouds = tab.color_at(css("canvas"), 200.0, 13.0)
  space = tab.color_at(css("canvas"), 5.0, 5.0)
  expect core.r > 100 and core.r > core.b
  expect clouds.b > 150 and clouds.b > clouds.r
  expect space.b < 60
}
