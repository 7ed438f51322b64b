// Keeps the logbook in the browser.
import page
import storage
import ./rules/earlier { EarlierRides, read_earlier_rides }
import ./rules/logbook { Logbook, entries_of }
import ./rules/ride { Ride }
import ./rules/saved_ride { SavedRide }

// Each ride is a file of its own in this folder, so that neither damage to one nor a save in
// another tab can lose the others.
const rides_folder = "rides"

// In spite of its name, this key has only the earlier rides, from before there was a logbook
// screen.
const earlier_rides_key = "logbook"

live saved = storage.records<SavedRide>(rides_folder)
live saved_earlier = storage.slot(earlier_rides_key, EarlierRides(), from_text: read_earlier_rides)

// The rides that this tab has finished, and that aren't yet known to be on disk.
var unsaved_ids = Set<Text>()

live entries = entries_of(@saved.all)

pub live rides = Logbook(@entries.filter(it => not is_refused(it.id)))
pub live earlier_rides = @saved_earlier.value
pub live unreadable_count = @saved.unreadable.size
pub live is_loading = @saved.is_loading
pub live is_unavailable = @saved.is_unavailable

// All that `forget_all` would remove.
pub live ride_count = @rides.entries.size + @unreadable_count + @earlier_rides.entries.size

// Returns the ride's id, or none if it isn't the kind that's saved.
pub fn record(ride: Ride) -> Text? {
  // The ride is numbered after all that are stored, however many have been forgotten.
  claim before store(_, added) {
    every _, other in old @saved.all { other.number < added.number }
  }

  claim if result is not none and not (old @saved.is_loading or old @saved.is_unavailable) {
    store called
  }

  saved_ride = try SavedRide.of(ride, Logbook(@entries).next_number(), Clock.now())
  id = page.uuid()
  @unsaved_ids.add(id)

  // Without the other rides, there's no telling which number would put this one after them.
  if not (@is_loading or @is_unavailable) { store(id, saved_ride) }
  id
}

fn store(id: Str, added: SavedRide) { @saved.set(id, added) }

// Storage holds on to a ride that it couldn't write, and tries again with the next change.
pub fn is_refused(id: Str) -> Bool {
  @unsaved_ids.has(id) and (@saved.has_failed or not @saved.all.has(id))
}

task notice_saves {
  run while @saved.is_saved and @unsaved_ids.any(id => @saved.all.has(id))

  @unsaved_ids.retain(id => not @saved.all.has(id))
}

// This is none if the ride has been damaged.
pub fn open(id: Str) -> Ride? { (try @saved.all.get(id)).open() }

pub fn forget(id: Str) { await remove_rides(Set.of([Text(id)])) }

pub fn forget_all() {
  remove_earlier_rides()
  await remove_rides(Set.of(@saved.all.keys() + @saved.unreadable))
}

// Forgetting has to work when storage is full, so each of these removes things without writing any.

// `saved` writes its changes all or none, so a ride that stays, and is waiting for room, would take
// the removals down with it. If any ride stays, the files are removed by themselves first. Then
// `saved` tries that ride again, and warns if anything has been refused.
fn remove_rides(ids: Set<Text>) {
  if @saved.all.any((id, _) => not ids.has(id)) {
    for id in ids { _ = await Storage.set_file("{rides_folder}/{id}", none) }
  }

  for id in ids { @saved.remove(id) }
}

fn remove_earlier_rides() {
  // If the browser refuses even a removal, the slot gives the warning.
  if not Storage.set(:local, earlier_rides_key, none) { @saved_earlier.set(EarlierRides()) }

  // A slot keeps a copy of any text that it couldn't read whole.
  for spare in ["unread", "replaced"] {
    _ = Storage.set(:local, "{earlier_rides_key}.{spare}", none)
  }
}
