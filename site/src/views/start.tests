import test_tabs { BrowserTab, TestColor, css, open_blank_tab, wait }
import ../page_steps { open_page, open_saved_replay }

with test_tabs

// A row of pixels that crosses the poplars' trunks, a second from now.
fn trunks_soon(tab: BrowserTab) -> List<TestColor> {
  wait(1s)
  var colors = List<TestColor>()
  for x in 0..700 by 7 { colors.push(tab.color_at(css("canvas"), F64(x), 235.0)) }
  colors
}

test "the first screen rolls by, and stands still once the device asks for reduced motion" {
  set_time_limit(2m)
  tab = open_page()
  rolling = trunks_soon(tab)
  expect trunks_soon(tab) != rolling
  tab.set_reduced_motion(true)
  still = trunks_soon(tab)
  expect trunks_soon(tab) == still
}

// What has rolled by a second after the first screen was let go, with the replay at this speed.
fn trunks_after_choosing(speed: Str) -> List<TestColor> {
  tab = open_saved_replay()
  tab.click(speed)
  tab.click("Change pace")
  wait(1s)
  tab.set_reduced_motion(false)
  trunks = trunks_soon(tab)
  tab.close()
  trunks
}

test "the first screen rolls by no faster when the replay is at 4×" {
  set_time_limit(2m)
  expect trunks_after_choosing("1×") == trunks_after_choosing("4×")
}

// The paces, Start riding and Logbook have to show whole, and the page mustn't have scrolled to
// show them.
fn check_fits(width: Int, height: Int, address: Str = "/") {
  tab = open_blank_tab()
  tab.resize(width, height)
  tab.set_frame_rate(2)
  tab.visit(address)
  boxes = tab.bounding_boxes(css(".paces button, .ways-on button"))
  expect boxes.size == 5 and tab.bounding_box(css(".start")).y == 0.0
  expect boxes.filter(it => it.y + it.height > F64(height) or it.x + it.width > F64(width)) == []
  tab.close()
}

test "the paces and Start riding show whole at 800 by 360" { check_fits(800, 360) }

// A link to a road adds a line above the paces.
test "the paces and Start riding show whole on any phone, whichever way up, even after a link" {
  set_time_limit(2m)
  for (short, long) in [(320, 568), (360, 640), (360, 800), (375, 667), (430, 932), (500, 620)] {
    check_fits(long, short, address: "/?road=65535")
    check_fits(short, long, address: "/?road=65535")
  }
}
