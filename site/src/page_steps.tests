// Steps that the page tests share.
import test_tabs { BrowserTab, css, open_blank_tab, wait }

// A small window and few frames keep the tests quick.
pub fn open_page() -> BrowserTab {
  tab = open_blank_tab()
  tab.resize(700, 500)
  tab.set_frame_rate(2)
  tab.visit("/")
  tab
}

// Starts a ride, and waits out the run-up.
pub fn start_riding(tab: BrowserTab) {
  tab.click("Start riding")
  wait(3s)
}

pub fn hold_key(tab: BrowserTab, key: Str, time: Duration) {
  tab.key_down(key)
  wait(time)
  tab.key_up(key)
}

pub fn speedometer(tab: BrowserTab) -> Text { tab.texts(css(".speedometer b")).join("") }
