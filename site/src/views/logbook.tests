import test_tabs { BrowserTab, css, role }
import ../page_steps {
  figures, open_page, open_with_three_roads, reload_into_logbook, ride_button, ride_key,
  store_earlier_rides, store_ride,
}

with test_tabs

const fooled = "You usually hurry in the fog and dawdle between the walls."

fn headline(tab: BrowserTab) -> Text { tab.texts(css(".headline")).join("") }

fn shown_pace(tab: BrowserTab) -> Text { tab.texts(css("[role=tab][aria-selected=true]")).join("") }

fn sceneries(tab: BrowserTab) -> List<Text> {
  tab.texts(css(".patterns td:not(:has(.dots))")).chunks(4).map(row => row.join(" | "))
}

test "the logbook gives each scenery's mean, verdict and tally, and colors only those it names" {
  tab = open_page()
  tab.click("Logbook")
  expect tab.is_visible("No rides at Steady yet.") and tab.count(css("table, .headline")) == 0

  for number in 0..2 { store_ride(tab, number, :fog_hurrier, u16(7 + number)) }
  expect headline(tab) == "Ride 1 more road to see what holds."
  expect sceneries(tab)[0]
    == "Fog | +2.0 km/h | Too few roads | Hurried on 2, dawdled on 0, of 2 roads"
  expect tab.count(css(".usually_hurried, .usually_dawdled")) == 0

  store_ride(tab, 2, :fog_hurrier, 9)
  expect headline(tab) == fooled and figures(tab) == ["3", "3", "0.7 km/h off"]
  rows = sceneries(tab)
  expect rows[0] == "Fog | +2.0 km/h | Usually hurried | Hurried on 3, dawdled on 0, of 3 roads"
  expect rows[1..4].all(
    it => it.ends_with("| 0.0 km/h | No pattern | Hurried on 0, dawdled on 0, of 3 roads")
  )
  expect rows[4]
    == "Stone walls | −1.9 km/h | Usually dawdled | Hurried on 0, dawdled on 3, of 3 roads"
  expect tab.texts(css(":is(.usually_hurried, .usually_dawdled):not(.dots)"))
    == ["+2.0 km/h", "Usually hurried", "−1.9 km/h", "Usually dawdled"]
  expect tab.screen().contains("by at least 3 and by at least a quarter of the roads")
}

// Fog's effects are +1.989, +1.976, +1.949 and −2.001 km/h, on a scale from −3 to +3.
test "each road that counts has a dot at its effect, and a repeat has none" {
  tab = open_with_three_roads()
  store_ride(tab, 3, :fog_dawdler, 10)
  store_ride(tab, 4, :pace_keeper, 7)
  tab.click("Logbook")
  fog = ".patterns tr:first-child"
  expect tab.count(css(".dots circle")) == 20
    and tab.texts(css("{fog} .dots small")) == ["−3", "+3"]
  places = [1, 2, 3, 4].filter_map(n => tab.attribute(css("{fog} circle:nth-of-type({n})"), "cx"))
  expect places == ["83.2%", "82.9%", "82.5%", "16.7%"]
  expect tab.attribute(css("{fog} .mean"), "x1") == "66.3%"
}

test "the logbook starts at the chosen pace, and looking at another changes no setting" {
  tab = open_with_three_roads()
  tab.click("Easy 20 km/h")
  tab.click("Logbook")
  expect shown_pace(tab) == "Easy 20 km/h" and tab.is_visible("No rides at Easy yet.")
  tab.click(role(:tab, "Steady 25 km/h"))
  expect headline(tab) == fooled
  tab.click("Back")
  expect tab.texts(css(".paces [aria-pressed=true]")) == ["Easy 20 km/h"]
  tab.click("Logbook")
  expect shown_pace(tab) == "Easy 20 km/h"
}

test "earlier rides are summed up apart, count toward nothing, and are forgotten with the rest" {
  tab = open_page()
  store_earlier_rides(tab)
  reload_into_logbook(tab)
  expect tab.texts(css(".earlier :is(h2, b, dt, dd)"))
    == ["Earlier rides", "2 rides", "0.8 km/h off", "Fog", "+0.7 km/h"]
  for pace in ["Easy", "Brisk", "Steady"] {
    tab.click(css("[role=tab]", showing: pace))
    expect tab.is_visible("No rides at {pace} yet.")
  }

  store_ride(tab, 0, :fog_hurrier, 7)
  expect headline(tab) == "Ride 2 more roads to see what holds."
  expect tab.count(css(".rides .road")) == 1 and tab.texts(css(".earlier b"))[0] == "2 rides"
  tab.click(ride_button(1, "Open"))
  tab.click("Forget 3 saved rides")
  tab.click("Forget them")
  reload_into_logbook(tab)
  expect tab.is_visible("No rides at Steady yet.") and not tab.is_visible("Earlier rides")
  expect tab.stored_keys(:local) == []
  expect tab.stored_file(ride_key(0)) is none
}

test "the logbook fits a phone either way up, and every width between" {
  tab = open_with_three_roads()
  store_ride(tab, 3, :fog_dawdler, 65_535)
  store_ride(tab, 4, :fog_dawdler, 65_535)
  store_ride(tab, 5, :fog_hurrier, 10)
  store_ride(tab, 6, :fog_hurrier, 11)
  store_earlier_rides(tab)
  tab.click("Logbook")
  for width in [320, 360, 667, 768, 769, 800, 844, 1024, 1400] {
    tab.resize(width, 568)
    expect (width, tab.overflows_horizontally(css("html, div:has(> table), td, dd, dt")))
      == (width, false)
  }
}
