import json
import test_tabs { BrowserTab, becomes_true, css, open_blank_tab, wait }
import ./page_steps {
  chosen_speeds, figures, fog_row, forget_row, listed_roads, open_page, open_saved_replay,
  open_with_three_roads, reload_into_logbook, ride_button, ride_key, slider, store_earlier_rides,
  store_ride,
}
import ./ride_steps { is_in_review, ride_to_review, start_riding }
import ./rules/sample_logbooks { morning }
import ./rules/sample_rides { Rider }
import ./rules/saved_ride { SavedRide }

with test_tabs

test "a ride at Easy is saved at that pace alone, and opens with its figures" {
  set_time_limit(3m)
  tab = open_page(address: "/?road=7")
  tab.click("Easy 20 km/h")
  start_riding(tab)
  ride_to_review(tab, :in_bursts)
  expected: List<Text> = ["1.3 km/h", "20.8 km/h", "6.7 s ahead", "1.3 km/h off"]
  expect tab.texts(css("h1")) == ["None of the scenery fooled you."] and figures(tab) == expected

  reload_into_logbook(tab)
  expect listed_roads(tab) == ["Road 7"]
  tab.click(ride_button(1, "Open"))
  expect tab.is_visible("Road 7 at 20 km/h") and figures(tab) == expected
  tab.click("Logbook")
  tab.click("Steady 25 km/h")
  expect tab.is_visible("No rides at Steady yet.")
}

test "rides that finish together in two tabs are both kept" {
  set_time_limit(5m)
  tabs = [open_page(address: "/?road=7"), open_page(address: "/?road=7")]
  for tab in tabs {
    tab.click("Brisk 30 km/h")
    tab.click("Start riding")
    tab.resize(100, 100)
  }

  // Two seconds of pedaling make up for three of coasting.
  while not is_in_review(tabs[0]) {
    wait(3s)
    for tab in tabs { tab.key_down("w") }
    wait(2s)
    for tab in tabs { tab.key_up("w") }
  }

  wait(1s)
  for tab in tabs {
    expect tab.is_visible("Forget 2 saved rides")
    tab.resize(700, 500)
    tab.click("Logbook")
    expect listed_roads(tab) == ["Road 7 Repeat", "Road 7"]
  }
}

fn is_refused_in(tab: BrowserTab) -> Bool {
  tab.texts(css(".review [role=alert]")).any(it => it.starts_with("This ride couldn't be saved"))
}

test "a ride that storage refuses is reported in its review, and counts for nothing" {
  set_time_limit(3m)
  tab = open_page(address: "/?road=7")
  store_ride(tab, 0, :fog_hurrier, 8)
  tab.set_storage_full(true)
  start_riding(tab)
  ride_to_review(tab, :in_drifting_rhythm)
  expect is_refused_in(tab)
  expect tab.is_visible("Forget 1 saved ride") and not tab.is_visible("Over 2 roads")

  // It's not another ride's trouble, and it's saved with the next change that storage takes.
  tab.click("Logbook")
  expect listed_roads(tab) == ["Road 8"]
  tab.click(ride_button(1, "Open"))
  expect not is_refused_in(tab)
  tab.set_storage_full(false)
  tab.click("Logbook")
  forget_row(tab, 1)
  expect listed_roads(tab) == ["Road 7"]
  reload_into_logbook(tab)
  expect listed_roads(tab) == ["Road 7"]
}

test "a refused ride is saved along with the next, once there's room" {
  set_time_limit(4m)
  tab = open_page(address: "/?road=7")
  tab.set_storage_full(true)
  start_riding(tab)
  ride_to_review(tab, :in_bursts)
  expect figures(tab) == ["1.2 km/h", "25.9 km/h", "4.5 s ahead"] and is_refused_in(tab)

  tab.set_storage_full(false)
  start_riding(tab, button: "Ride again")
  ride_to_review(tab, :in_bursts)
  expect not tab.screen().contains("couldn't be saved") and tab.is_visible("Forget 2 saved rides")
  reload_into_logbook(tab)
  expect listed_roads(tab) == ["Road 7 Repeat", "Road 7"]
}

test "a ride can be forgotten while another is refused, which is saved if there's room by then" {
  set_time_limit(3m)
  has_room = each(false, true)
  tab = open_page(address: "/?road=7")
  for number in 0..2 { store_ride(tab, number, :fog_hurrier, u16(8 + number)) }
  tab.set_storage_full(true)
  start_riding(tab)
  ride_to_review(tab, :in_drifting_rhythm)
  expect is_refused_in(tab)

  tab.click("Logbook")
  tab.set_storage_full(not has_room)
  forget_row(tab, 1)
  expected: List<Text> = if has_room { ["Road 7", "Road 8"] } else { ["Road 8"] }
  expect listed_roads(tab) == expected
  expect tab.screen().contains("Your changes couldn't be saved") == not has_room
  reload_into_logbook(tab)
  expect listed_roads(tab) == expected
}

type Step = fill | make_room | forget_newest | forget_oldest | forget_all | reload

// Roads 7, 8 and 9 are saved beside some earlier rides, and a second ride of road 7 is refused.
fn check_forgetting(steps: [Step]) {
  tab = open_with_three_roads(address: "/?road=7")
  store_earlier_rides(tab)
  tab.set_storage_full(true)
  start_riding(tab)
  ride_to_review(tab, :in_drifting_rhythm)
  tab.click("Logbook")
  var kept: List<Int> = [7, 8, 9], is_full = true, is_waiting = true, has_earlier_rides = true
  for step in steps + [Step.reload] {
    match step {
      :fill | :make_room => {
        is_full = step == :fill
        tab.set_storage_full(is_full)
      }
      :forget_newest | :forget_oldest => if not kept.is_empty() {
        place = if step == :forget_oldest { 0 } else { kept.size - 1 }
        forget_row(tab, kept.size - place)
        _ = kept.remove(place)
        if is_waiting and not is_full { kept.push(7) }
        is_waiting = is_waiting and is_full
      }
      :forget_all => if has_earlier_rides {
        tab.click(css("footer button"))
        tab.click("Forget them")
        (kept, is_waiting, has_earlier_rides) = ([], false, false)
      }
      :reload => {
        reload_into_logbook(tab)
        is_waiting = false
      }
    }

    expect tab.texts(css(".rides .road b")) == kept.reversed().map(it => "Road {it}")
    expect tab.is_visible("Earlier rides") == has_earlier_rides
  }
}

// Each mix takes a whole ride, so there are too few to leave to chance.
const mixes: List<List<Step>> = [
  [:forget_all],
  [:forget_newest, :forget_all, :make_room],
  [:forget_newest, :forget_oldest, :make_room, :forget_oldest, :fill, :forget_newest],
  [:make_room, :fill, :forget_oldest, :reload, :forget_newest, :reload, :make_room, :forget_all],
]

test "what's forgotten stays forgotten, whether or not storage is full" {
  set_time_limit(4m)
  check_forgetting(mixes[each(0..mixes.size)])
}

test "one unreadable ride loses no others, and goes only when all are forgotten" {
  set_time_limit(2m)
  tab = open_with_three_roads()
  text = tab.stored_file(ride_key(1))?.text() else panic("it's stored")
  damaged = each(text.first_bytes(2_000), text.replace(`"change":1`, `"change":922337203685477`))
  tab.store_file(ride_key(1), damaged.bytes)
  tab.store(:local, "logbook", `{"entries":[{"miss":"?"},{"miss":900,"effects":[]}]}`)
  reload_into_logbook(tab)
  expect listed_roads(tab) == ["Road 9", "Road 7"] and tab.is_visible("0.9 km/h off")
  expect tab.is_visible("The logbook leaves out 1 saved ride that can't be read.")

  store_ride(tab, 3, :fog_hurrier, 10)
  expect listed_roads(tab) == ["Road 10", "Road 9", "Road 7"]
  tab.click("Forget 5 saved rides")
  tab.click("Forget them")
  expect tab.stored_keys(:local) == []
  expect [0, 1, 2, 3].all(it => tab.stored_file(ride_key(it)) is none)
    and not tab.screen().contains("saved ride")
}

// All that a review shows, with its chart's line and a row of its replay's pixels a minute in.
fn review_of(tab: BrowserTab) -> (Text, Text?, List<Int>) {
  tab.type(slider, "60")
  wait(1s)
  pixels = List.filled_by(20, i => tab.color_at(css("canvas"), 50.0 * F64(i), 200.0).g)
  (tab.screen(), tab.attribute(css("polyline.speed"), "points"), pixels)
}

test "a ride is saved last though the clock has gone back, and opens as it first was" {
  set_time_limit(3m)
  tab = open_blank_tab()
  tab.set_time_zone("Asia/Tokyo")
  tab.set_reduced_motion(true)
  tab.set_frame_rate(2)
  tab.visit("/?road=7")
  next_year =
    SavedRide.of(Rider.fog_hurrier.ride(7), 0, morning + 366 * 24h) else panic("it's fair")
  tab.store_file("rides/z", json.encode(next_year).bytes)
  start_riding(tab)
  ride_to_review(tab, :in_drifting_rhythm)
  first = review_of(tab)

  reload_into_logbook(tab)
  expect listed_roads(tab) == ["Road 7 Repeat", "Road 7"]
  expect tab.texts(css(".date")) == ["Mar 1, 2027, 6:01 PM", "Mar 1, 2028, 6:00 PM"]
  expect tab.texts(css(".story"))[0] == "No scenery clearly fooled you."
  expect tab.is_visible("Hurried on 1, dawdled on 0, of 1 road")
  tab.click(ride_button(1, "Open"))
  expect review_of(tab) == first
}

// What a new ride's review and the logbook show, and what's stored of an older ride, once the
// replay has been watched to its end at this speed.
fn after_watching_at(speed: Str) -> (List<Text>, Text, Text?) {
  tab = open_saved_replay()
  tab.click(speed)
  start_riding(tab, button: "Ride again")
  ride_to_review(tab, :in_drifting_rhythm)
  tab.type(slider, "90")
  tab.click("Play")
  expect becomes_true(20s, () => tab.is_visible("Play")) and chosen_speeds(tab) == [speed]
  review = tab.texts(css("h1, .tag, .stats, table"))
  reload_into_logbook(tab)
  seen = (
    review,
    tab.texts(css(".stats, .patterns, .road, .story, .miss")).join("\n"),
    tab.stored_file(ride_key(0))?.text(),
  )
  tab.click("Forget 2 saved rides")
  tab.click("Forget them")
  tab.close()
  seen
}

test "the replay's speed changes no saved ride, and no figure in the review or the logbook" {
  set_time_limit(5m)
  expect after_watching_at("1×") == after_watching_at("4×")
}

test "a ride that's forgotten while it's open can still be watched, and stays forgotten" {
  set_time_limit(2m)
  tab = open_saved_replay()
  expect tab.is_visible("Your closest ride yet")
  tab.click("Logbook")
  forget_row(tab, 1)
  tab.click("Back")
  expect figures(tab) == ["0.8 km/h", "25.1 km/h", "0.4 s ahead"]
  expect not tab.is_visible("Your closest ride yet")
  expect not tab.screen().contains("couldn't be saved")

  wait(1s)
  tab.click("Play")
  wait(3s)
  expect tab.value(slider) == "3"
  reload_into_logbook(tab)
  expect tab.is_visible("No rides at Steady yet.")
}

test "a ride that's saved after others were forgotten still comes last" {
  set_time_limit(3m)
  tab = open_with_three_roads()
  tab.click("Logbook")
  forget_row(tab, 3)
  forget_row(tab, 2)
  expect listed_roads(tab) == ["Road 9"]
  start_riding(tab, button: ride_button(1, "Ride again"))
  ride_to_review(tab, :in_drifting_rhythm)
  tab.click("Logbook")
  expect listed_roads(tab) == ["Road 9 Repeat", "Road 9"]
  expect fog_row(tab)
    == ["Fog", "+1.9 km/h", "Too few roads", "Hurried on 1, dawdled on 0, of 1 road"]

  forget_row(tab, 1)
  expect listed_roads(tab) == ["Road 9"] and tab.texts(css(".miss")) == ["0.7 km/h off"]
}

test "with 500 rides another is saved, and the logbook lists them a page at a time" {
  set_time_limit(6m)
  tab = open_page(address: "/?road=7")
  tab.resize(100, 100)
  var ride = SavedRide.of(Rider.fog_hurrier.ride(7), 0, morning) else panic("it's fair")
  for number in 0..500 {
    (ride.number, ride.seed) = (number, u16(1_000 + number))
    tab.store_file(ride_key(number), json.encode(ride).bytes)
  }

  tab.resize(700, 500)
  tab.reload()
  start_riding(tab)
  ride_to_review(tab, :in_drifting_rhythm)
  expect tab.is_visible("Over 501 roads") and not is_refused_in(tab)
  reload_into_logbook(tab)
  expect tab.is_visible("Hurried on 500, dawdled on 0, of 501 roads")
  expect tab.count(css(".point")) == 501 and tab.count(css(".dots circle")) == 5 * 501
  expect listed_roads(tab)[..2] == ["Road 7", "Road 1499"]

  // The last page has one ride, and goes when that does.
  tab.click(css("nav button", text: "21"))
  expect listed_roads(tab) == ["Road 1000"]
  forget_row(tab, 1)
  expect listed_roads(tab).size == 25 and listed_roads(tab).last() == "Road 1001"
}
