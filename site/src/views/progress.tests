import test_tabs { css, role, wait }
import ../page_steps { open_page, open_with_three_roads, store_ride }

with test_tabs

// These rides are 0.810, 0.810, 0.703, 0.749 and 0.070 km/h off, on an axis from 0 to 1.
test "the chart has each of this pace's rides in order, and marks the repeats" {
  tab = open_with_three_roads()
  store_ride(tab, 3, :fog_dawdler, 7)
  store_ride(tab, 4, :fog_hurrier, 7, pace: :brisk)
  store_ride(tab, 5, :pace_keeper, 7)
  tab.click("Logbook")
  expect tab.texts(css(".progress .axis small")) == ["1", "0.5", "0"]
  expect tab.attribute(css(".progress polyline"), "points") == "10,19 30,19 50,29.7 70,25.1 90,93"
  expect tab.count(css(".point")) == 5 and tab.count(css(".point.repeat")) == 2
  expect tab.count(css(".point.repeat:nth-of-type(n + 4)")) == 2

  (plot, last) = (tab.bounding_box(css(".plot svg")), tab.bounding_box(css(".point:last-child")))
  expect (last.x + last.width / 2.0).is_near(plot.x + 0.9 * plot.width, 1.0)
  expect (last.y + last.height / 2.0).is_near(plot.y + 0.93 * plot.height, 1.0)

  // Hovering scrolls to a dot that's out of view, and a scroll that's heard late hides the tooltip.
  // So the window is made tall enough that nothing has to scroll.
  tab.resize(700, 2000)
  dot = tab.bounding_box(css(".point:last-child"))
  tab.hover(css(".point:last-child"))
  wait(1s)
  expect tab.bounding_box(css(".point:last-child")) == dot
  expect tab.texts(role(:tooltip)) == ["Road 7, 0.1 km/h off"]
}

test "a single ride is in the middle of the chart" {
  tab = open_page()
  store_ride(tab, 0, :fog_hurrier, 7)
  tab.click("Logbook")
  expect tab.attribute(css(".progress polyline"), "points") == "50,19"
}
