// Logbooks for other tests to use.
import ./logbook { Entry, Logbook }
import ./ride { Pace }
import ./sample_rides { Rider }
import ./saved_ride { SavedRide }

// The time at which a page test starts.
pub const morning = Moment.from_seconds(1_803_891_600)

pub fn after_ride(
  logbook: Logbook,
  rider: Rider,
  seed: u16,
  pace: Pace = :steady,
  at: Moment = morning,
) -> Logbook {
  saved = SavedRide.of(rider.ride(seed, pace: pace), logbook.next_number(), at)
    else panic("these riders are fair")
  entry = Entry.of("{rider.name} {seed} {pace.name}", saved)

  // Storage hands the rides over in no particular order.
  Logbook([entry] + logbook.entries.reversed())
}

pub fn without(logbook: Logbook, id: Str) -> Logbook {
  Logbook(logbook.entries.filter(it => it.id != id))
}

// The fog hurrier has ridden roads 7, 8 and 9 at Steady.
pub fn three_roads() -> Logbook {
  var logbook = Logbook([])
  for seed in 7..=9 { logbook = after_ride(logbook, :fog_hurrier, u16(seed)) }
  logbook
}
