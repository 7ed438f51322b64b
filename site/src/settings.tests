import test_tabs { BrowserTab, css, wait }
import ./page_steps { hold_key, open_page, start_riding }

with test_tabs

// The green of each pixel down the middle of the road.
fn road_pixels(tab: BrowserTab) -> List<Int> {
  wait(500ms)
  var greens = List<Int>()
  for y in 230..500 { greens.push(tab.color_at(css("canvas"), 380.0, F64(y)).g) }
  greens
}

// The picture has to be still, so that it can be compared with and without shadows.
fn check_shadows(tab: BrowserTab) {
  shaded = road_pixels(tab)
  tab.click("Tree shadows")
  bare = road_pixels(tab)

  darkening = List.filled_by(bare.size, y => 1.0 - F64(shaded[y]) / F64(bare[y]))
  expect darkening.any(it => it > 0.08) and darkening.all(it => 0.0 <= it <= 0.12)
  for y in 1..darkening.size { expect (darkening[y] - darkening[y - 1]).abs() < 0.025 }
}

test "the first screen's shadows are faint and soft, and the switch removes them" {
  set_time_limit(2m)
  tab = open_page()
  tab.set_reduced_motion(true)
  check_shadows(tab)
}

test "at top speed the shadows are just as faint and soft, and the switch removes them" {
  set_time_limit(2m)
  tab = open_page(address: "/?road=7")
  start_riding(tab)

  // This reaches 50 km/h, and then the first close poplars.
  hold_key(tab, "w", 23s)
  tab.click("Pause")
  check_shadows(tab)
}

test "shadows stay off after a reload, and the switch is there during a ride too" {
  tab = open_page()
  expect tab.is_checked("Tree shadows")
  tab.click("Tree shadows")
  tab.reload()
  tab.click("Start riding")
  tab.click("Pause")
  expect not tab.is_checked("Tree shadows")
}
