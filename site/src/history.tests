import test_tabs { BrowserTab, css, wait }
import ./page_steps { open_page, ride_in_rhythm, store_ride }

with test_tabs

test "rides that finish together in two tabs are both kept" {
  set_time_limit(5m)
  tabs = [open_page(address: "/?road=7"), open_page(address: "/?road=7")]
  for tab in tabs {
    tab.click("Brisk 30 km/h")
    tab.click("Start riding")
    tab.resize(100, 100)
  }

  // Two seconds of pedaling make up for three of coasting.
  while tabs[0].count(css(".review")) == 0 {
    wait(3s)
    for tab in tabs { tab.key_down("w") }
    wait(2s)
    for tab in tabs { tab.key_up("w") }
  }

  for tab in tabs { expect tab.is_visible("Forget 2 saved rides") }
}

fn is_refused_in(tab: BrowserTab) -> Bool {
  tab.texts(css(".review [role=alert]")).any(it => it.starts_with("This ride couldn't be saved"))
}

test "a ride that storage refuses is reported in its review, and counts for nothing" {
  set_time_limit(3m)
  tab = open_page(address: "/?road=7")
  store_ride(tab, 0, :a, 8)
  tab.set_storage_full(true)
  tab.click("Start riding")
  ride_in_rhythm(tab)
  expect is_refused_in(tab)
  expect tab.is_visible("Forget 1 saved ride") and not tab.is_visible("Over 2 roads")
}
