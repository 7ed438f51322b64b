import test_tabs { css, wait }
import ./page_steps { open_page }

with test_tabs

test "rides that finish together in two tabs are both kept" {
  set_time_limit(5m)
  tabs = [open_page(address: "/?road=7"), open_page(address: "/?road=7")]
  for tab in tabs {
    tab.click("Brisk 30 km/h")
    tab.click("Start riding")
    tab.resize(100, 100)
  }

  // Two seconds of pedaling make up for three of coasting.
  while tabs[0].count(css(".review")) == 0 {
    wait(3s)
    for tab in tabs { tab.key_down("w") }
    wait(2s)
    for tab in tabs { tab.key_up("w") }
  }

  for tab in tabs { expect tab.is_visible("Forget 2 saved rides") }
}
