import test_tabs { BrowserTab, css, wait }
import ./page_steps {
  chosen_speeds, hold_key, open_latest_ride, open_page, open_road_seven, speedometer, start_riding,
  store_ride,
}

with test_tabs

// The green of each pixel down the middle of the road.
fn road_pixels(tab: BrowserTab) -> List<Int> {
  wait(500ms)
  var greens = List<Int>()
  for y in 230..500 { greens.push(tab.color_at(css("canvas"), 380.0, F64(y)).g) }
  greens
}

// The picture has to be still, so that it can be compared with and without shadows.
fn check_shadows(tab: BrowserTab) {
  shaded = road_pixels(tab)
  tab.click("Tree shadows")
  bare = road_pixels(tab)

  darkening = List.filled_by(bare.size, y => 1.0 - F64(shaded[y]) / F64(bare[y]))
  expect darkening.any(it => it > 0.08) and darkening.all(it => 0.0 <= it <= 0.12)
  for y in 1..darkening.size { expect (darkening[y] - darkening[y - 1]).abs() < 0.025 }
}

test "the first screen's shadows are faint and soft, and the switch removes them" {
  set_time_limit(2m)
  tab = open_page()
  tab.set_reduced_motion(true)
  check_shadows(tab)
}

test "at top speed the shadows are just as faint and soft, and the switch removes them" {
  set_time_limit(2m)
  tab = open_page(address: "/?road=7")
  start_riding(tab)

  // This reaches 50 km/h, and then the first close poplars.
  hold_key(tab, "w", 23s)
  tab.click("Pause")
  check_shadows(tab)
}

test "shadows stay off after a reload, and the switch is there during a ride too" {
  tab = open_page()
  expect tab.is_checked("Tree shadows")
  tab.click("Tree shadows")
  tab.reload()
  tab.click("Start riding")
  tab.click("Pause")
  expect not tab.is_checked("Tree shadows")
}

const slider = "Seconds into the replay"

test "the replay's speed is kept after a reload, and riding doesn't speed up" {
  tab = open_road_seven()
  tab.click("2×")
  tab.reload()
  open_latest_ride(tab)
  wait(1s)
  tab.click("Play")
  wait(5s)
  expect chosen_speeds(tab) == ["2×"] and tab.value(slider) == "10"

  tab.click("4×")
  tab.click("Ride again")
  wait(3s)
  expect speedometer(tab) == "25.0"
    and tab.is_visible("This is 25 km/h. Watch how the road goes by.")
  wait(5500ms)
  expect speedometer(tab) == "19.5"
  wait(1s)
  expect tab.count(css(".speedometer")) == 0
}

test "settings that were saved before the replay had speeds are kept" {
  tab = open_page()
  tab.store(:local, "settings", `{"pace":"brisk","has_shadows":false}`)
  store_ride(tab, 0, :fog_hurrier, 7, pace: :brisk)
  for (kept, next) in [("1×", "4×"), ("4×", "1×")] {
    tab.reload()
    expect tab.texts(css(".paces [aria-pressed=true]")) == ["Brisk 30 km/h"]
    open_latest_ride(tab)
    expect chosen_speeds(tab) == [kept] and not tab.is_checked("Tree shadows")
    tab.click(next)
  }
}

test "the replay's speed can be chosen while storage is full" {
  tab = open_road_seven()
  tab.set_storage_full(true)
  tab.click("4×")
  tab.click("Play")
  wait(2s)
  expect chosen_speeds(tab) == ["4×"] and tab.value(slider) == "8"
}
