import json
import test_tabs { css }
import ../page_steps {
  figures, fog_row, forget_row, listed_roads, open_with_three_roads, reload_into_logbook,
  ride_button, ride_key, slider, store_ride,
}
import ../plot { Plot }
import ../ride_steps { is_in_review, ride_to_review, speedometer, start_riding }
import ../rules/sample_rides { Rider }
import ../rules/saved_ride { SavedRide }

with test_tabs

test "rides are listed newest first, and forgetting the earliest makes its repeat count" {
  tab = open_with_three_roads()
  store_ride(tab, 3, :fog_dawdler, 7)
  store_ride(tab, 4, :pace_keeper, 7)
  tab.click("Logbook")
  expect listed_roads(tab) == ["Road 7 Repeat", "Road 7 Repeat", "Road 9", "Road 8", "Road 7"]
  expect tab.texts(css(".rides tr:nth-child(2) :is(.date, .story, .miss)")) == [
    "Mar 1, 2027, 12:00 PM",
    "You hurried between the walls and dawdled in the fog.",
    "0.7 km/h off",
  ]
  expect fog_row(tab)
    == ["Fog", "+2.0 km/h", "Usually hurried", "Hurried on 3, dawdled on 0, of 3 roads"]
  expect figures(tab) == ["5", "3", "0.1 km/h off"]

  before = tab.screen()
  tab.click(ride_button(5, "Forget"))
  tab.click("Cancel")
  expect tab.screen() == before

  forget_row(tab, 5)
  expect tab.is_focused(css(".rides"))
  reload_into_logbook(tab)
  expect listed_roads(tab) == ["Road 7 Repeat", "Road 7", "Road 9", "Road 8"]
  expect fog_row(tab)
    == ["Fog", "+0.7 km/h", "No pattern", "Hurried on 2, dawdled on 1, of 3 roads"]
  expect tab.is_visible("No scenery keeps fooling you.")
}

test "an opened ride has its own figures, the logbook's verdicts, and isn't saved again" {
  tab = open_with_three_roads()
  reload_into_logbook(tab)
  tab.click(ride_button(3, "Open"))
  tab.resize(1100, 800)
  expect tab.is_visible("Road 7 at 25 km/h") and tab.is_visible("Over 3 roads")
  expect tab.texts(css("tbody tr:first-child td")) == [
    "Fog",
    "23.0 → 27.0 km/h",
    "25.0 → 27.0 km/h",
    "+2.0 km/h Hurried",
    "+2.0 km/h Usually hurried",
  ]
  expect tab.texts(css("tbody td:last-child"))[1..]
    == List.filled(3, Text("0.0 km/h No pattern")) + ["−1.9 km/h Usually dawdled"]
  expect figures(tab) == ["0.8 km/h", "25.1 km/h", "0.4 s ahead", "0.7 km/h off"]
  ride = Rider.fog_hurrier.ride(7)
  expect tab.attribute(css("polyline.speed"), "points") == Plot.of(ride).speed_line(ride)

  // The ride took 137.8 s, in which the ghost covered 956.9 m.
  tab.type(slider, "138")
  expect tab.texts(css(".of-rider")) == ["You 25.0 km/h 3.1 m ahead"]

  tab.click("Logbook")
  expect listed_roads(tab) == ["Road 9", "Road 8", "Road 7"]
  forget_row(tab, 1)
  tab.click("Back")
  expect tab.is_visible("Road 7 at 25 km/h") and tab.is_visible("Over 2 roads")
  expect tab.texts(css("tbody tr:first-child td:last-child")) == ["+2.0 km/h Too few roads"]
  expect tab.is_visible("0.8 km/h off") and tab.is_visible("Forget 2 saved rides")
}

test "a review goes by its own pace, and opens the logbook there" {
  tab = open_with_three_roads()
  store_ride(tab, 3, :fog_hurrier, 7, pace: :brisk)
  tab.click("Logbook")
  tab.click("Brisk 30 km/h")
  tab.click(ride_button(1, "Open"))
  tab.resize(1100, 800)
  expect tab.is_visible("Road 7 at 30 km/h") and tab.is_visible("0.8 km/h off")
  expect tab.texts(css("th")) == ["Scenery", "First pass", "Second pass", "This ride"]
  tab.click("Logbook")
  expect tab.texts(css("[role=tab][aria-selected=true]")) == ["Brisk 30 km/h"]
  expect listed_roads(tab) == ["Road 7"] and tab.is_visible("Ride 2 more roads to see what holds.")
  tab.click("Back")
  tab.click("Change pace")
  expect tab.texts(css(".paces [aria-pressed=true]")) == ["Steady 25 km/h"]
}

test "Ride again starts that road and chooses its pace, and a link's road stays on offer" {
  set_time_limit(6m)
  tab = open_with_three_roads(address: "/?road=20")
  tab.click("Easy 20 km/h")
  tab.click("Logbook")
  tab.click("Steady 25 km/h")
  start_riding(tab, button: ride_button(2, "Ride again"))
  expect speedometer(tab) == "25.0"
  ride_to_review(tab, :not_at_all)
  expect tab.is_visible("Road 8 at 25 km/h") and tab.is_visible("Forget 3 saved rides")
  expect not tab.screen().contains("couldn't be saved")

  // Only the first screen offers the link's road.
  start_riding(tab, button: "Ride a new road")
  ride_to_review(tab, :not_at_all)
  expect not tab.is_visible("Road 8 at 25 km/h") and not tab.is_visible("Road 20 at 25 km/h")
  tab.click("Change pace")
  expect tab.texts(css(".paces [aria-pressed=true]")) == ["Steady 25 km/h"]
  expect tab.is_visible("Your link leads to road 20.")
}

test "a ride whose replay is damaged says so, and doesn't open as another" {
  tab = open_with_three_roads()
  var saved = json.decode<SavedRide>(tab.stored_file(ride_key(2))?.text() else panic("it's stored"))
  saved.recording.efforts[900] = 0b10_10_10_10
  tab.store_file(ride_key(2), json.encode(saved).bytes)
  tab.click("Logbook")
  tab.click(ride_button(1, "Open"))
  expect tab.is_visible("This ride's replay is damaged.") and not is_in_review(tab)
}
