import test_tabs { BrowserTab, TestColor, css, wait }
import ../page_steps { open_page }

with test_tabs

// A row of pixels that crosses the poplars' trunks, a second from now.
fn trunks_soon(tab: BrowserTab) -> List<TestColor> {
  wait(1s)
  var colors = List<TestColor>()
  for x in 0..700 by 7 { colors.push(tab.color_at(css("canvas"), F64(x), 235.0)) }
  colors
}

test "the first screen rolls by, and stands still once the device asks for reduced motion" {
  set_time_limit(2m)
  tab = open_page()
  rolling = trunks_soon(tab)
  expect trunks_soon(tab) != rolling
  tab.set_reduced_motion(true)
  still = trunks_soon(tab)
  expect trunks_soon(tab) == still
}
