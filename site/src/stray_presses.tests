import test_tabs { BrowserTab, css, open_blank_tab, wait }
import ./page_steps { hold_key, open_page, start_riding }
import ./rules/ride { Ride }
import ./rules/route { Route }

with test_tabs

const slider = "Seconds into the replay"

// Rides road 7 at the pace, and stops under a second short of the line, in a window of this size.
fn ride_up_to_the_line(tab: BrowserTab, width: Int, height: Int) {
  start_riding(tab)
  tab.resize(100, 100)
  var ride = Ride(Route(7), :steady), time = 0.0
  loop {
    is_slow = ride.bicycle().speed < 25_000
    time += 1.0
    ride.continue_to(time, if is_slow { :pedaling } else { :coasting })
    if ride.is_finished() { break }
    if is_slow { hold_key(tab, "w", 1s) } else { wait(1s) }
  }

  tab.resize(width, height)
}

// The same, but quicker to test. Pedaling flat out takes 73.2 s.
fn sprint_up_to_the_line(tab: BrowserTab, width: Int, height: Int) {
  start_riding(tab)
  tab.resize(100, 100)
  hold_key(tab, "w", 73s)
  tab.resize(width, height)
}

// Returns at the moment when the review appears.
fn cross_the_line(tab: BrowserTab) {
  tab.set_frame_rate(10)
  while tab.count(css(".review")) == 0 { wait(100ms) }
}

fn middle_of(tab: BrowserTab, target: Str) -> (F64, F64) {
  box = tab.bounding_box(target)
  (box.x + box.width / 2.0, box.y + box.height / 2.0)
}

fn touch(tab: BrowserTab, place: (F64, F64), time: Duration) {
  tab.finger_down(css("main"), place.0, place.1)
  wait(time)
  tab.finger_up()
}

test "a last tap where Pedal or Brake was leaves the shadows off, and doesn't skip the replay" {
  set_time_limit(4m)
  (width, height) = each((375, 667), (320, 640), (390, 844))
  tab = open_blank_tab()
  tab.add_touch_screen()
  tab.set_frame_rate(2)
  tab.visit("/?road=7")
  tab.click("Tree shadows")
  ride_up_to_the_line(tab, width, height)
  (pedal, brake) = (middle_of(tab, "Pedal"), middle_of(tab, "Brake"))
  cross_the_line(tab)
  expect tab.texts(css("h1")) == ["None of the scenery fooled you."]

  wait(300ms)
  for (place, time, second) in [(pedal, 200ms, "0"), (brake, 400ms, "0"), (pedal, 400ms, "1")] {
    touch(tab, place, time)
    expect not tab.is_checked("Tree shadows") and tab.value(slider) == second
  }

  other_tab = open_page()
  expect not other_tab.is_checked("Tree shadows")
  other_tab.close()
  wait(200ms)
  tab.tap("Tree shadows")
  expect tab.is_checked("Tree shadows")
}

fn scrolled(tab: BrowserTab) -> F64 { -tab.bounding_box(css("main")).y }

test "↓ that's held across the finish doesn't scroll the review, and its next press does" {
  set_time_limit(3m)
  tab = open_page(address: "/?road=7")
  sprint_up_to_the_line(tab, 1280, 720)
  tab.key_down("down")
  cross_the_line(tab)
  for _ in 0..10 {
    wait(200ms)
    tab.key_repeat("down")
  }

  tab.key_up("down")
  expect scrolled(tab) == 0.0
  tab.press("down")
  wait(500ms)
  expect scrolled(tab) > 0.0
}
