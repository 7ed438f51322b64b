// Steps that the page tests share.
import json
import test_tabs { BrowserTab, css, open_blank_tab, wait }
import ./rules/ride { Pace, Ride }
import ./rules/route { Route }
import ./rules/sample_logbooks { morning }
import ./rules/sample_rides { Rider }
import ./rules/saved_ride { SavedRide }

// A small window and few frames keep the tests quick.
pub fn open_page(address: Str = "/") -> BrowserTab {
  tab = open_blank_tab()
  tab.resize(700, 500)
  tab.set_frame_rate(2)
  tab.visit(address)
  tab
}

// A still view from the saddle on road 7, at 1200 by 600. The first screen starts at 254 m, and at
// Brisk it rolls a meter in 120 ms. The way from there has to take a whole number of frames.
pub fn stand_at(meter: F64, frames_per_second: Int = 2) -> BrowserTab {
  tab = open_page()
  tab.set_reduced_motion(true)
  tab.click("Brisk 30 km/h")
  tab.resize(100, 100)
  tab.set_frame_rate(frames_per_second)
  wait(1s)
  tab.set_reduced_motion(false)
  wait(Duration.from_ms((120.0 * (meter - 254.0)).to_int_clamped()))
  tab.set_reduced_motion(true)
  tab.resize(1200, 600)
  tab.set_frame_rate(2)
  wait(1s)
  tab
}

// Starts a ride, and waits out the run-up.
pub fn start_riding(tab: BrowserTab) {
  tab.click("Start riding")
  wait(3s)
}

pub fn hold_key(tab: BrowserTab, key: Str, time: Duration) {
  tab.key_down(key)
  wait(time)
  tab.key_up(key)
}

pub fn speedometer(tab: BrowserTab) -> Text { tab.texts(css(".speedometer b")).join("") }

// Rides road 7 from the first screen to the finish, aiming for 28 km/h in fog, 22 between walls and
// 25 elsewhere. A copy of the ride tells it when to press each key. The figures that tests expect
// of this ride were worked out separately from this code.
pub fn ride_road_seven(tab: BrowserTab) {
  tab.visit("/?road=7")
  tab.resize(320, 240)
  start_riding(tab)
  var ride = Ride(Route(7), :steady), time = 0.0
  while not ride.is_finished() {
    wanted = match ride.route.stretch_at(ride.bicycle().distance)?.scenery {
      some(:fog) => 28_000
      some(:walls) => 22_000
      else => 25_000
    }

    is_slow = ride.bicycle().speed < wanted
    time += 1.0
    ride.continue_to(time, if is_slow { :pedaling } else { :coasting })
    if is_slow { hold_key(tab, "w", 1s) } else { wait(1s) }
  }

  settle_into_review(tab)
}

// A review ignores presses for its first second.
fn settle_into_review(tab: BrowserTab) {
  wait(1s)
  tab.resize(1100, 800)
}

// Pedals flat out from the first screen to the review, in the smallest window that a tab can have.
pub fn sprint_to_review(tab: BrowserTab) {
  start_riding(tab)
  tab.resize(100, 100)
  tab.key_down("w")
  for _ in 0..160 {
    if tab.count(css(".review")) == 0 { wait(500ms) }
  }

  tab.key_up("w")
  settle_into_review(tab)
}

// Rides road 7 or 9 at Steady from the run-up to the review, in a rhythm that drifts but is fair.
pub fn ride_in_rhythm(tab: BrowserTab) {
  tab.resize(100, 100)
  wait(3s)
  for _ in 0..16 {
    hold_key(tab, "w", 3s)
    wait(3500ms)
  }

  settle_into_review(tab)
}

// Saves a ride as another tab would, since steering one tick by tick takes too long in a page. Each
// is ridden an hour after the one before, and its key sorts before that one's.
pub fn store_ride(tab: BrowserTab, number: Size, rider: Rider, seed: u16, pace: Pace = :steady) {
  store(tab, number, rider.ride(seed, pace: pace))
}

pub fn store(tab: BrowserTab, number: Size, ride: Ride) {
  saved = SavedRide.of(ride, number, morning + number * 1h) else panic("these riders are fair")
  tab.store_file(ride_key(number), json.encode(saved).bytes)
}

pub fn ride_key(number: Size) -> Text { "rides/{9_999 - number}" }

// The fog hurrier has ridden roads 7, 8 and 9 at Steady.
pub fn open_with_three_roads(address: Str = "/") -> BrowserTab {
  tab = open_page(address: address)
  for number in 0..3 { store_ride(tab, number, :fog_hurrier, u16(7 + number)) }
  tab
}

// Opens the ride that heads the logbook's list.
pub fn open_latest_ride(tab: BrowserTab) {
  tab.click("Logbook")
  tab.click(ride_button(1, "Open"))
}

// Rider A's ride of road 7, which lasts 137.8 s, with its replay waiting at the start.
pub fn open_road_seven() -> BrowserTab {
  tab = open_page()
  tab.set_reduced_motion(true)
  store_ride(tab, 0, :fog_hurrier, 7)
  open_latest_ride(tab)
  wait(1s)
  tab
}

// The replay's speeds that a screen reader says are on.
pub fn chosen_speeds(tab: BrowserTab) -> List<Text> {
  tab.texts(css("[role=group][aria-label='Replay speed'] [aria-pressed=true]"))
}

// Two rides, as the page saved them before it had a logbook screen.
pub fn store_earlier_rides(tab: BrowserTab) {
  first = `{"miss":800,"effects":[{"scenery":"fog","change":2000}]}`
  second = `{"miss":1400,"effects":[{"scenery":"fog","change":-600}]}`
  tab.store(:local, "logbook", "\{\"entries\":[{first},{second}]}")
}

// A button of the ride that's this far down the logbook's list, counting from 1.
pub fn ride_button(row: Int, label: Str) -> Text {
  css(".rides tbody tr:nth-child({row}) button", text: label)
}
