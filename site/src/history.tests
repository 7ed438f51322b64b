import test_tabs { BrowserTab, css, wait }
import ./page_steps { open_page, open_with_three_roads, ride_in_rhythm, ride_key, store_ride }

with test_tabs

test "rides that finish together in two tabs are both kept" {
  set_time_limit(5m)
  tabs = [open_page(address: "/?road=7"), open_page(address: "/?road=7")]
  for tab in tabs {
    tab.click("Brisk 30 km/h")
    tab.click("Start riding")
    tab.resize(100, 100)
  }

  // Two seconds of pedaling make up for three of coasting.
  while tabs[0].count(css(".review")) == 0 {
    wait(3s)
    for tab in tabs { tab.key_down("w") }
    wait(2s)
    for tab in tabs { tab.key_up("w") }
  }

  for tab in tabs { expect tab.is_visible("Forget 2 saved rides") }
}

fn is_refused_in(tab: BrowserTab) -> Bool {
  tab.texts(css(".review [role=alert]")).any(it => it.starts_with("This ride couldn't be saved"))
}

test "a ride that storage refuses is reported in its review, and counts for nothing" {
  set_time_limit(3m)
  tab = open_page(address: "/?road=7")
  store_ride(tab, 0, :a, 8)
  tab.set_storage_full(true)
  tab.click("Start riding")
  ride_in_rhythm(tab)
  expect is_refused_in(tab)
  expect tab.is_visible("Forget 1 saved ride") and not tab.is_visible("Over 2 roads")
}

fn roads(tab: BrowserTab) -> List<Text> { tab.texts(css(".rides .road")) }

test "one unreadable ride loses no others, and goes only when all are forgotten" {
  set_time_limit(2m)
  tab = open_with_three_roads()
  text = tab.stored_file(ride_key(1))?.text() else panic("it's stored")
  damaged = each(text.first_bytes(2_000), text.replace(`"change":1`, `"change":922337203685477`))
  tab.store_file(ride_key(1), damaged.bytes)
  tab.store(:local, "logbook", `{"entries":[{"miss":"?"},{"miss":900,"effects":[]}]}`)
  tab.reload()
  tab.click("Logbook")
  expect roads(tab) == ["Road 9", "Road 7"] and tab.is_visible("0.9 km/h off")
  expect tab.is_visible("The logbook leaves out 1 saved ride that can't be read.")

  store_ride(tab, 3, :a, 10)
  expect roads(tab) == ["Road 10", "Road 9", "Road 7"]
  tab.click("Forget 5 saved rides")
  tab.click("Forget them")
  expect tab.stored_keys(:local) == ["logbook"]
  expect [0, 1, 2, 3].all(it => tab.stored_file(ride_key(it)) is none)
    and not tab.screen().contains("saved ride")
}
