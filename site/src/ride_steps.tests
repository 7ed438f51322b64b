// The steps by which a page test rides the bicycle.
import test_tabs { BrowserTab, css, wait }
import ./rules/ride { Ride }
import ./rules/route { Route }
import ./rules/sample_rides { Rider }

// Presses a button that starts a ride, and waits out the run-up.
pub fn start_riding(tab: BrowserTab, button: Str = "Start riding") {
  tab.click(button)
  wait(3s)
}

pub fn hold_key(tab: BrowserTab, key: Str, time: Duration) {
  tab.key_down(key)
  wait(time)
  tab.key_up(key)
}

pub fn speedometer(tab: BrowserTab) -> Text { tab.texts(css(".speedometer b")).join("") }

// How W is held, from the end of the run-up. On roads 7 and 9 at Steady, the drifting rhythm gives
// a fair ride. Aiming like a rider works only on road 7 at Steady.
pub type Pedaling = not_at_all | flat_out | in_bursts | in_drifting_rhythm | aiming_like(Rider)

// Whether W is down for the next spell, and how long that lasts.
fn Pedaling.next_spell(self, was_down: Bool, ride: Ride) -> (Bool, Duration) {
  match self {
    :not_at_all => (false, 10s)
    :flat_out => (true, 500ms)
    :in_bursts => if was_down { (false, 1500ms) } else { (true, 1s) }
    :in_drifting_rhythm => if was_down { (false, 3500ms) } else { (true, 3s) }
    :aiming_like(rider) => (rider.next_effort(ride) == :pedaling, 1s)
  }
}

// Rides a spell at a time, in the smallest window that a tab can have. A test can't see the speed,
// so it keeps its own ride of road 7, and `should_stop` is shown where the next spell would leave
// that.
fn pedal_until(tab: BrowserTab, pedaling: Pedaling, should_stop: fn(Ride) -> Bool) {
  tab.resize(100, 100)
  var ride = Ride(Route(7), :steady), time = 0s, was_down = false
  loop {
    (is_down, length) = pedaling.next_spell(was_down, ride)
    time += length
    ride.continue_to(time, if is_down { :pedaling } else { :coasting })
    if should_stop(ride) { break }
    if is_down and not was_down { tab.key_down("w") }
    if was_down and not is_down { tab.key_up("w") }
    was_down = is_down
    wait(length)
  }

  if was_down { tab.key_up("w") }
}

pub fn is_in_review(tab: BrowserTab) -> Bool { tab.count(css(".review")) > 0 }

// Rides from the end of the run-up to the review, and waits out the second in which that ignores
// presses.
pub fn ride_to_review(tab: BrowserTab, pedaling: Pedaling) {
  pedal_until(tab, pedaling, _ => is_in_review(tab))
  wait(1s)
  tab.resize(1100, 800)
}

// Rides road 7 at Steady from the end of the run-up, and stops under a spell short of the line.
pub fn ride_up_to_the_line(tab: BrowserTab, pedaling: Pedaling) {
  pedal_until(tab, pedaling, ride => ride.is_finished())
}
