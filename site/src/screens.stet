// Which screen is showing, and the ways from one to another.
import ./current_ride
import ./history
import ./roads
import ./rules/ride { Pace, Ride }
import ./settings

pub type Stage =
  | choosing
  | riding
  | reviewing_new_ride(id: Text?)
  | reviewing_saved_ride(id: Text, ride: Ride)
  | reading_logbook(first_pace: Pace)

var chosen = Stage.choosing
var before_logbook = Stage.choosing

// A ride gives way to its review as it finishes.
pub live stage: Stage = if @chosen is :riding and current_ride.phase is :finished(_, id) {
  :reviewing_new_ride(id)
} else {
  @chosen
}

pub fn start() {
  set_off(roads.linked_seed else roads.random_seed(), settings.pace)
}

pub fn ride_new_road() { set_off(roads.random_seed(), settings.pace) }

pub fn ride_again(seed: u16, pace: Pace) {
  settings.choose_pace(pace)
  set_off(seed, pace)
}

fn set_off(seed: u16, pace: Pace) {
  current_ride.set_off(seed, pace)
  @chosen = :riding
}

pub fn give_up_ride() {
  current_ride.give_up()
  return_to_start()
}

pub fn return_to_start() { @chosen = :choosing }

pub fn open_logbook(first_pace: Pace) {
  @before_logbook = @chosen
  @chosen = :reading_logbook(first_pace)
}

pub fn close_logbook() { @chosen = @before_logbook }

// Returns false if the ride can't be played back.
pub fn open_ride(id: Str) -> Bool {
  ride = history.open(id) else return false
  @chosen = :reviewing_saved_ride(id, ride)
  true
}
