import test_tabs { css, open_tab, wait }

test "the canvas shows a blue sky over a gray road" with test_tabs {
  tab = open_tab("/")
  tab.resize(800, 600)
  wait(100ms)
  (sky, road) = (tab.color_at(css("canvas"), 400.0, 2.0), tab.color_at(css("canvas"), 400.0, 420.0))
  expect sky.b > sky.r + 50
  expect road.r > road.g > road.b > road.r - 40
}
