// Which screen is showing, and the ride that it's about.
import router
import ./controls
import ./history
import ./rules/ride { Pace, Ride }
import ./rules/route { Route }
import ./settings

// For this many seconds before the start, the bicycle holds the pace by itself.
const run_up = 3.0

// `finished_at` is on the page's clock, and is none for a ride that's opened from the logbook.
pub type Stage = choosing | riding | paused | reviewing(finished_at: F64?) | reading_logbook(first_pace: Pace)

pub var stage = Stage.choosing
var stage_before_logbook = Stage.choosing
pub var ride = Ride(Route(0), :steady)

// What the logbook calls the ride in the review. An unfair ride has no id.
var ride_id: Text? = none

pub live is_save_refused = @ride_id is some(id) and history.is_refused(id)

// Seconds since the start, which are negative during the run-up.
pub var time = 0.0

// A link can name a road, which is offered until it has been ridden to the end.
pub var linked_seed = seed_in_address()

fn seed_in_address() -> u16? { u16.of(try (try router.query("road")).to_int()) }

fn random_seed() -> u16 { u16(Random.below(65_536)) }

pub fn start() { set_off(@linked_seed else random_seed(), settings.pace) }

pub fn ride_new_road() { set_off(random_seed(), settings.pace) }

pub fn ride_again(seed: u16, pace: Pace) {
  settings.choose_pace(pace)
  set_off(seed, pace)
}

fn set_off(seed: u16, pace: Pace) {
  controls.release_all()
  @ride = Ride(Route(seed), pace)
  @time = -run_up
  @stage = :riding
}

pub fn advance(seconds: F64, now: F64) {
  if @stage != :riding { return }
  @time += seconds
  @ride.continue_to(@time, controls.effort)
  if @ride.is_finished() { finish(now) }
}

fn finish(now: F64) {
  @ride_id = history.record(@ride)
  if @linked_seed == @ride.route.seed { @linked_seed = none }
  @stage = :reviewing(now)
}

// A key that's let go in another window is never reported, so a pause lets go of everything.
pub fn pause() {
  controls.release_all()
  if @stage == :riding { @stage = :paused }
}

pub fn resume() {
  if @stage == :paused { @stage = :riding }
}

task pause_when_away {
  loop {
    await Window.wait_for(["blur", "visibilitychange"])
    pause()
  }
}

pub fn return_to_start() { @stage = :choosing }

pub fn open_logbook(first_pace: Pace) {
  @stage_before_logbook = @stage
  @stage = :reading_logbook(first_pace)
}

pub fn close_logbook() { @stage = @stage_before_logbook }

// Returns false if the ride can't be played back.
pub fn open_ride(id: Str) -> Bool {
  @ride = history.open(id) else return false
  @ride_id = id
  @stage = :reviewing(none)
  true
}
