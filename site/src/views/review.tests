import test_tabs { css, wait }
import ../page_steps { open_page, ride_road_seven, speedometer, start_riding }

with test_tabs

test "a finished ride is summed up, and another can follow" {
  set_time_limit(3m)
  tab = open_page()
  ride_road_seven(tab)
  expect tab.texts(css("h1")) == ["You hurried in the fog and dawdled between the walls."]
  expect tab.is_visible("Road 7 at 25 km/h") and tab.attribute("this link", "href") == "?road=7"
  expect tab.texts(css(".stats dd")) == ["1.5 km/h", "25.1 km/h", "0.7 s ahead"]
  expect tab.texts(css("tbody td")).chunks(4).map(row => row.join(" | ")) == [
    "Fog | 27.5 km/h | 27.9 km/h | +2.6 km/h Hurried",
    "Close poplars | 25.6 km/h | 25.3 km/h | +0.3 km/h Held steady",
    "Open fields | 25.0 km/h | 25.1 km/h | −0.1 km/h Held steady",
    "Sparse poplars | 25.0 km/h | 25.1 km/h | −0.1 km/h Held steady",
    "Stone walls | 22.4 km/h | 22.2 km/h | −2.8 km/h Dawdled",
  ]

  tab.click("Ride a new road")
  wait(4s)
  expect speedometer(tab) == "24.0"
}

test "pedaling flat out gets an explanation, and no table" {
  set_time_limit(3m)
  tab = open_page()
  start_riding(tab)
  tab.key_down("w")
  wait(75s)
  expect tab.texts(css("h1")) == ["That ride strayed too far to test the scenery."]
  expect tab.count(css("table")) == 0
}

test "a link names a road, unless there's no such road" {
  tab = open_page(address: "/?road=65535")
  expect tab.is_visible("Your link leads to road 65535.")
  for road in ["65536", "-1", "poplar", ""] {
    tab.visit("/?road={road}")
    expect tab.is_visible("Start riding") and not tab.screen().contains("Your link")
  }
}
