import test_tabs { css, open_tab, wait }

with test_tabs

test "the game opens in the rains, with a blue sky over green grass" {
  tab = open_tab("/")
  wait(100ms)
  sky = tab.color_at(css("canvas"), 5, 5)
  grass = tab.color_at(css("canvas"), 5, tab.bounding_box(css("canvas")).height - 3.0)
  expect sky.b > sky.g > sky.r
  expect grass.g > grass.r > grass.b
}
