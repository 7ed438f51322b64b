// A ride as the browser keeps it.
import json { Json }
import ./findings { Findings }
import ./recording { Recording, a_recording_plays_back }
import ./ride { Pace, Ride }
import ./route { Route }
import ./scenery { Scenery }
import ./score { Score }
import ./units { fastest }

// The figures are kept beside the recording, so that the logbook can open without playing every
// ride. `number` is the ride's place in the order saved, since the clock can't be trusted for that.
pub data SavedRide {
  number: Size,
  saved_at: Moment,
  seed: u16,
  pace: Pace,
  miss: Int,
  findings: Findings,
  recording: Recording,
} where 0 <= miss <= fastest and is_whole(findings)

pub SavedRide is Json

// Figures that no ride could have make that ride unreadable, so that they can't spoil the others'.
fn is_whole(findings: Findings) -> Bool {
  findings.is_fair()
    and findings.passes.all(it => 0 <= it.entry <= fastest)
    and findings.effects.all(it => -fastest <= it.change <= fastest)
    and Scenery.all.all(scenery => findings.effects.count(it => it.scenery == scenery) == 1)
}

// An unfair ride isn't saved, since its false effects would swamp the rest.
pub fn SavedRide.of(ride: Ride, number: Size, saved_at: Moment) -> SavedRide? {
  spec found = Findings.of(ride.route, ride.track)
  spec score = Score.of(ride.pace, ride.track)
  claim (result is not none) == (ride.is_finished() and score is not none and found.is_fair())
  claim if result is some(saved) {
    saved.number == number
      and saved.saved_at == saved_at
      and saved.seed == ride.route.seed
      and saved.pace == ride.pace
      and saved.miss == score?.miss
      and saved.findings == found
  }

  findings = Findings.of(ride.route, ride.track)
  if not (ride.is_finished() and findings.is_fair()) { return none }
  SavedRide {
    number,
    saved_at,
    seed: ride.route.seed,
    pace: ride.pace,
    miss: try Score.of(ride.pace, ride.track)?.miss,
    findings,
    recording: Recording.of(ride),
  }
}

// This is none if the recording has been damaged, and no longer leads to the figures beside it.
pub fn SavedRide.open(self) -> Ride? {
  claim if result is some(ride) {
    ride.is_finished()
      and ride.pace == @pace
      and Score.of(ride.pace, ride.track)?.miss == @miss
      and Findings.of(ride.route, ride.track) == @findings
  }

  ride = @recording.play(Route(@seed), @pace)
  is_intact = ride.is_finished()
    and Score.of(ride.pace, ride.track)?.miss == @miss
    and Findings.of(ride.route, ride.track) == @findings
  if is_intact { ride } else { none }
}

// Every saved ride opens, as the ride that was ridden. A review's own figures all come from that.
pub proof fn an_opened_ride_is_the_one_ridden(ride: Ride, number: Size, saved_at: Moment) {
  require identical(ride.route, Route(ride.route.seed))
  claim if SavedRide.of(ride, number, saved_at) is some(saved) { saved.open() == ride }

  a_recording_plays_back(ride)
}
