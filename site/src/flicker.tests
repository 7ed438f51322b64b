// Counts the shadows that go by in a replay, from its pixels. Road 7 has close poplars from 240 to
// 300 m.
import test_tabs { BrowserTab, css, wait }
import ./page_steps { open_latest_ride, open_page, open_saved_replay, slider, store }
import ./ride_steps { ride_to_review, start_riding }
import ./rules/sample_rides { aiming_at }
import ./rules/units { meters }

with test_tabs

// Plays the replay from a second of the ride, and gives the green of one spot at the foot of the
// picture in each frame. `across` is a share of the picture's width.
fn watch(tab: BrowserTab, from: Int, time: Duration, across: F64) -> List<Int> {
  tab.type(slider, "{from}")
  canvas = tab.bounding_box(css("canvas"))
  tab.set_frame_rate(20)
  tab.click("Play")
  var greens = List<Int>()
  for _ in 0..time.ms() / 50 {
    wait(50ms)
    greens.push(tab.color_at(css("canvas"), across * canvas.width, canvas.height - 3.0).g)
  }

  tab.click("Pause")
  greens
}

// The milliseconds of watching at which a shadow reaches that spot.
fn shadow_times(tab: BrowserTab, from: Int, time: Duration, across: F64 = 0.5) -> List<Int> {
  tab.resize(400, 600)
  shaded = watch(tab, from, time, across)
  tab.click("Tree shadows")
  bare = watch(tab, from, time, across)
  tab.click("Tree shadows")
  is_dark = List.filled_by(bare.size, i => F64(shaded[i]) < 0.96 * F64(bare[i]))
  List
    .filled_by(bare.size - 1, i => i + 1)
    .filter(i => is_dark[i] and not is_dark[i - 1])
    .map(i => 50 * i)
}

fn most_in_a_second(times: [Int]) -> Int {
  times.map(first => times.count(it => first <= it < first + 1_000)).max() else 0
}

test "at 4×, close poplars darken a spot fewer than three times in any second" {
  set_time_limit(3m)
  tab = open_saved_replay()
  tab.click("4×")
  expect most_in_a_second(shadow_times(tab, 35, 2500ms)) < 3
}

// The sprint is under the poplars from 21.4 s, and its ghost from 34.6 s.
test "at 2× and 4×, that holds at top speed too, and in both halves of a split picture" {
  set_time_limit(4m)
  tab = open_page(address: "/?road=7")
  tab.set_reduced_motion(true)
  start_riding(tab)
  ride_to_review(tab, :flat_out)
  for speed in ["2×", "4×"] {
    tab.click(speed)
    for (from, across) in [(21, 0.66), (35, 0.34)] {
      times = shadow_times(tab, from, 1500ms, across: across)
      expect (speed, from, most_in_a_second(times) < 3) == (speed, from, true)
    }
  }
}

// The leader's camera crosses the 8 m between the cyclists in under a second, on top of their
// speed.
test "at 1×, it holds while the picture splits under close poplars" {
  set_time_limit(3m)
  tab = open_page()
  tab.set_reduced_motion(true)
  store(tab, 0, aiming_at(it => if 210.0 < meters(it.distance) < 290.0 { 50_000 } else { 25_000 }))
  open_latest_ride(tab)
  times = shadow_times(tab, 36, 2s, across: 0.66)
  expect times.size >= 2 and most_in_a_second(times) < 3
}

// The green of a column of the road, at 36 s.
fn paused_picture(tab: BrowserTab) -> List<Int> {
  tab.type(slider, "36")
  wait(1s)
  canvas = tab.bounding_box(css("canvas"))
  List.filled_by(20, i => {
    tab.color_at(css("canvas"), canvas.width / 2.0, canvas.height - 1.0 - 5.0 * F64(i)).g
  })
}

test "a paused replay has its shadows at 4×, they go by at 1×, and the switch stays on" {
  set_time_limit(3m)
  tab = open_saved_replay()
  at_normal_speed = paused_picture(tab)
  tab.click("Tree shadows")
  expect paused_picture(tab) != at_normal_speed
  tab.click("Tree shadows")

  for label in ["4×", "Play"] { tab.click(label) }
  wait(1s)
  expect tab.is_checked("Tree shadows")
  tab.click("Pause")
  expect paused_picture(tab) == at_normal_speed

  // At 25 km/h, there's a shadow every 720 ms.
  tab.click("1×")
  expect shadow_times(tab, 36, 2500ms) == [700, 1400, 2150]
  tab.reload()
  open_latest_ride(tab)
  expect tab.is_checked("Tree shadows")
}

test "holding Enter on Play presses it once, so it can't flash the shadows" {
  tab = open_saved_replay()
  tab.click("4×")
  tab.focus("Play")
  tab.key_down("enter")
  for _ in 0..3 {
    tab.key_repeat("enter")
    expect tab.is_visible("Pause")
  }
}
