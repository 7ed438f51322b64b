// Steps that the page tests share. Those that ride the bicycle are in ride_steps.tests.
import json
import test_tabs { BrowserTab, css, open_blank_tab, wait }
import ./rules/ride { Pace, Ride }
import ./rules/sample_logbooks { morning }
import ./rules/sample_rides { Rider }
import ./rules/saved_ride { SavedRide }

pub const slider = "Seconds into the replay"

// A small window and few frames keep the tests quick.
pub fn open_page(address: Str = "/") -> BrowserTab {
  tab = open_blank_tab()
  tab.resize(700, 500)
  tab.set_frame_rate(2)
  tab.visit(address)
  tab
}

// A still view from the saddle on road 7, at 1200 by 600. The first screen starts at 254 m, and at
// Brisk it rolls a meter in 120 ms. The way from there has to take a whole number of frames.
pub fn stand_at(meter: F64, frames_per_second: Int = 2) -> BrowserTab {
  tab = open_page()
  tab.set_reduced_motion(true)
  tab.click("Brisk 30 km/h")
  tab.resize(100, 100)
  tab.set_frame_rate(frames_per_second)
  wait(1s)
  tab.set_reduced_motion(false)
  wait(Duration.from_ms((120.0 * (meter - 254.0)).to_int_clamped()))
  tab.set_reduced_motion(true)
  tab.resize(1200, 600)
  tab.set_frame_rate(2)
  wait(1s)
  tab
}

// Saves a ride as another tab would, since steering one tick by tick takes too long in a page. Each
// is ridden an hour after the one before, and its key sorts before that one's.
pub fn store_ride(tab: BrowserTab, number: Size, rider: Rider, seed: u16, pace: Pace = :steady) {
  store(tab, number, rider.ride(seed, pace: pace))
}

pub fn store(tab: BrowserTab, number: Size, ride: Ride) {
  saved = SavedRide.of(ride, number, morning + number * 1h) else panic("these riders are fair")
  tab.store_file(ride_key(number), json.encode(saved).bytes)
}

pub fn ride_key(number: Size) -> Text { "rides/{9_999 - number}" }

// The fog hurrier has ridden roads 7, 8 and 9 at Steady.
pub fn open_with_three_roads(address: Str = "/") -> BrowserTab {
  tab = open_page(address: address)
  for number in 0..3 { store_ride(tab, number, :fog_hurrier, u16(7 + number)) }
  tab
}

// Opens the ride that heads the logbook's list.
pub fn open_latest_ride(tab: BrowserTab) {
  tab.click("Logbook")
  tab.click(ride_button(1, "Open"))
}

// The fog hurrier's saved ride of road 7, which lasts 137.8 s, with its replay waiting at the
// start.
pub fn open_saved_replay() -> BrowserTab {
  tab = open_page()
  tab.set_reduced_motion(true)
  store_ride(tab, 0, :fog_hurrier, 7)
  open_latest_ride(tab)
  wait(1s)
  tab
}

// The replay's speeds that a screen reader says are on.
pub fn chosen_speeds(tab: BrowserTab) -> List<Text> {
  tab.texts(css("[role=group][aria-label='Replay speed'] [aria-pressed=true]"))
}

// The large figures of a review or the logbook.
pub fn figures(tab: BrowserTab) -> List<Text> { tab.texts(css(".stats dd")) }

// Two rides, as the page saved them before it had a logbook screen.
pub fn store_earlier_rides(tab: BrowserTab) {
  first = `{"miss":800,"effects":[{"scenery":"fog","change":2000}]}`
  second = `{"miss":1400,"effects":[{"scenery":"fog","change":-600}]}`
  tab.store(:local, "logbook", "\{\"entries\":[{first},{second}]}")
}

// A button of the ride that's this far down the logbook's list, counting from 1.
pub fn ride_button(row: Int, label: Str) -> Text {
  css(".rides tbody tr:nth-child({row}) button", text: label)
}

pub fn forget_row(tab: BrowserTab, row: Int) {
  tab.click(ride_button(row, "Forget"))
  tab.click("Forget it")
}

pub fn listed_roads(tab: BrowserTab) -> List<Text> { tab.texts(css(".rides .road")) }

pub fn reload_into_logbook(tab: BrowserTab) {
  tab.reload()
  tab.click("Logbook")
}

// Fog's name, mean, verdict and tally in the logbook.
pub fn fog_row(tab: BrowserTab) -> List<Text> {
  tab.texts(css(".patterns tr:has(.scenery-fog) td:not(:has(.dots))"))
}
