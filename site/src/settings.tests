import test_tabs { css, wait }
import ./page_steps {
  chosen_speeds, open_latest_ride, open_page, open_saved_replay, slider, store_ride,
}
import ./ride_steps { hold_key, speedometer, start_riding }
import ./shadow_meter { check_middle_of_road }

with test_tabs

test "the first screen's shadows are faint and soft, and the switch removes them" {
  set_time_limit(2m)
  tab = open_page()
  tab.set_reduced_motion(true)
  check_middle_of_road(tab)
}

test "at top speed the shadows are just as faint and soft, and the switch removes them" {
  set_time_limit(2m)
  tab = open_page(address: "/?road=7")
  start_riding(tab)

  // This reaches 50 km/h, and then the first close poplars.
  hold_key(tab, "w", 23s)
  tab.click("Pause")
  check_middle_of_road(tab)
}

test "shadows stay off after a reload, and the switch is there during a ride too" {
  tab = open_page()
  expect tab.is_checked("Tree shadows")
  tab.click("Tree shadows")
  tab.reload()
  tab.click("Start riding")
  tab.click("Pause")
  expect not tab.is_checked("Tree shadows")
}

test "the replay's speed is kept after a reload, and riding doesn't speed up" {
  tab = open_saved_replay()
  tab.click("2×")
  tab.reload()
  open_latest_ride(tab)
  wait(1s)
  tab.click("Play")
  wait(5s)
  expect chosen_speeds(tab) == ["2×"] and tab.value(slider) == "10"

  tab.click("4×")
  tab.click("Ride again")
  wait(3s)
  expect speedometer(tab) == "25.0"
    and tab.is_visible("This is 25 km/h. Watch how the road goes by.")
  wait(5500ms)
  expect speedometer(tab) == "19.5"
  wait(1s)
  expect tab.count(css(".speedometer")) == 0
}

test "a replay takes the speed that's chosen in another tab, and keeps its moment" {
  first = open_saved_replay()
  second = open_page()
  open_latest_ride(second)
  second.click("4×")
  wait(1s)
  expect chosen_speeds(first) == ["4×"] and first.value(slider) == "0"
  first.click("Play")
  wait(3s)
  expect first.value(slider) == "12"
}

test "settings that were saved before the replay had speeds are kept" {
  tab = open_page()
  tab.store(:local, "settings", `{"pace":"brisk","has_shadows":false}`)
  store_ride(tab, 0, :fog_hurrier, 7, pace: :brisk)
  for (kept, next) in [("1×", "4×"), ("4×", "1×")] {
    tab.reload()
    expect tab.texts(css(".paces [aria-pressed=true]")) == ["Brisk 30 km/h"]
    open_latest_ride(tab)
    expect chosen_speeds(tab) == [kept] and not tab.is_checked("Tree shadows")
    tab.click(next)
  }
}

test "the replay's speed can be chosen while storage is full" {
  tab = open_saved_replay()
  tab.set_storage_full(true)
  tab.click("4×")
  tab.click("Play")
  wait(2s)
  expect chosen_speeds(tab) == ["4×"] and tab.value(slider) == "8"
}
