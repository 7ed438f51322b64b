// Keeps the logbook in the browser.
import storage
import ./rules/findings { Findings }
import ./rules/earlier { EarlierRides }
import ./rules/ride { Ride }
import ./rules/score { Score }

live saved = storage.slot("logbook", EarlierRides())

pub live rides = @saved.value

pub fn record(ride: Ride) {
  score = Score.of(ride.pace, ride.track) else return
  findings = Findings.of(ride.route, ride.track)
  @saved.change(it => it.record(score, findings))
}

pub fn forget() { @saved.set(EarlierRides()) }
