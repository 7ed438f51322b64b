import ./bicycle { Effort }
import ./sample_rides { Rider, ridden }

const noon = Moment.from_seconds(1_803_902_400)
const road_seven: [u8] = embed "golden/road_7.json"

fn text_of(ride: Ride) -> Text {
  json.encode(SavedRide.of(ride, 3, noon) else panic("it's fair"))
}

test "a ride comes back from its saved text, tick for tick" (rider: Rider, seed: u16, pace: Pace) {
  ride = rider.ride(seed, pace: pace)
  saved = json.decode<SavedRide>(text_of(ride))
  expect (saved.number, saved.saved_at, saved.seed, saved.pace) == (3, noon, seed, pace)
  expect saved.open() == ride
}

test "an unfair ride isn't saved, and nor is one that was given up" {
  effort = each(:pedaling, :coasting, Effort.braking)
  expect SavedRide.of(ridden(Route(7), _ => effort), 0, noon) is none
  var ride = Ride(Route(7), :steady)
  ride.continue_to(10s, :pedaling)
  expect SavedRide.of(ride, 0, noon) is none
}

test "a ride with impossible figures or a short recording is unreadable" {
  (field, damaged) = each(
    (`"miss":`, `"miss":-`),
    (`"change":1`, `"change":90000000001`),
    (`"entry":2`, `"entry":-2`),
    (`"speed":2`, `"speed":92`),
    (`{"scenery":"fog","change"`, `{"scenery":"walls","change"`),
    (`"ticks":`, `"ticks":1`),
  )
  text = text_of(Rider.fog_hurrier.ride(7))
  expect text.contains(field) and json.try_decode<SavedRide>(text.replace(field, damaged)) is none
}

test "a recording that has been damaged doesn't open as some other ride" {
  var saved = json.decode<SavedRide>(text_of(Rider.fog_hurrier.ride(7)))
  saved.recording.efforts[each(0, 900)] = 0b10_10_10_10
  expect saved.open() is none
}

test "a ride is saved with the fields that an earlier build reads" {
  expect text_of(Rider.fog_hurrier.ride(7)).bytes == road_seven.trim()
}

// If this fails, the road or the bicycle has changed, and people's saved rides would no longer
// open.
test "a ride that an earlier build saved still opens" {
  saved = json.decode<SavedRide>(road_seven)
  expect saved.open() == Rider.fog_hurrier.ride(7)
}
