// Keeps the logbook in the browser.
import page
import storage
import ./rules/earlier { EarlierRides, read_earlier_rides }
import ./rules/logbook { Logbook, entries_of }
import ./rules/ride { Ride }
import ./rules/saved_ride { SavedRide }

const folder = "rides"

// Each ride is stored by itself, so that neither damage to one nor a save in another tab can lose
// the others.
live saved = storage.records<SavedRide>(folder)
live saved_earlier = storage.slot("logbook", EarlierRides(), from_text: read_earlier_rides)

// The rides that this tab has finished, and that aren't yet known to be on disk.
var unsaved_ids = Set<Text>()

live entries = entries_of(@saved.all)

pub live rides = Logbook(@entries.filter(it => not is_refused(it.id)))
pub live earlier_rides = @saved_earlier.value
pub live unreadable_count = @saved.unreadable.size
pub live is_loading = @saved.is_loading
pub live is_unavailable = @saved.is_unavailable

// All that `forget_all` would remove.
pub live ride_count = @rides.entries.size + @unreadable_count + @earlier_rides.entries.size

// Returns the ride's id, or none if it isn't the kind that's saved.
pub fn record(ride: Ride) -> Text? {
  // The ride is numbered after all that are stored, however many have been forgotten.
  claim before store(_, added) {
    every _, other in old @saved.all { other.number < added.number }
  }

  claim if result is not none and not (old @saved.is_loading or old @saved.is_unavailable) {
    store called
  }

  saved_ride = try SavedRide.of(ride, Logbook(@entries).next_number(), Clock.now())
  id = page.uuid()
  @unsaved_ids.add(id)

  // Without the other rides, there's no telling which number would put this one after them.
  if not (@is_loading or @is_unavailable) { store(id, saved_ride) }
  id
}

fn store(id: Str, added: SavedRide) { @saved.set(id, added) }

// Storage holds on to a ride that it couldn't write, and tries again with the next change.
pub fn is_refused(id: Str) -> Bool {
  @unsaved_ids.has(id) and (@saved.has_failed or not @saved.all.has(id))
}

task notice_saves {
  run while @saved.is_saved and @unsaved_ids.any(id => @saved.all.has(id))

  @unsaved_ids.retain(id => not @saved.all.has(id))
}

// This is none if the ride has been damaged.
pub fn open(id: Str) -> Ride? { (try @saved.all.get(id)).open() }

// `saved` writes its changes all or none, so a ride that's waiting for room would take this removal
// down with it. The file is removed by itself first. Then `saved` tries that ride again, and warns
// if either has been refused.
pub fn forget(id: Str) {
  _ = await Storage.set_file("{folder}/{id}", none)
  @saved.remove(id)
}

pub fn forget_all() {
  for id in @saved.all.keys() + @saved.unreadable { @saved.remove(id) }

  // A removal needs no room, as a write does. If it's refused even so, the slot gives the warning.
  if not Storage.set(:local, "logbook", none) { @saved_earlier.set(EarlierRides()) }

  // A slot keeps a copy of any text that it couldn't read whole.
  for spare in ["logbook.unread", "logbook.replaced"] { _ = Storage.set(:local, spare, none) }
}
