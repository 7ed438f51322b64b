// Keeps the logbook in the browser.
import page
import storage
import ./rules/earlier { EarlierRides }
import ./rules/logbook { Entry, Logbook }
import ./rules/ride { Ride }
import ./rules/saved_ride { SavedRide }

// Each ride is stored by itself, so that neither damage to one nor a save in another tab can lose
// the others.
live saved = storage.records<SavedRide>("rides")
live saved_earlier = storage.slot("logbook", EarlierRides())

live entries = @saved.all.map((id, ride) => Entry.of(id, ride))

pub live rides = Logbook(@entries)
pub live earlier_rides = @saved_earlier.value

// All that `forget_all` would remove.
pub live ride_count = @rides.entries.size + @saved.unreadable.size + @earlier_rides.entries.size

pub fn record(ride: Ride) {
  saved_ride = SavedRide.of(ride, Logbook(@entries).next_number(), Clock.now()) else return
  @saved.set(page.uuid(), saved_ride)
}

pub fn forget_all() {
  for id in @saved.all.keys() + @saved.unreadable { @saved.remove(id) }
  @saved_earlier.set(EarlierRides())
}
