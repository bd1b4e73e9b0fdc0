import test_tabs { css, open_blank_tab, wait }

with test_tabs

test "the mantle is drawn as a ring" {
  tab = open_blank_tab()
  tab.add_gpu()
  tab.resize(400, 300)
  tab.visit("/")
  wait(2s)
  expect tab.color_at(css("canvas"), 200.0, 30.0).b > 40
  expect tab.color_at(css("canvas"), 20.0, 30.0).b == 0
}
