import test_tabs { BrowserTab, css, open_blank_tab, role, wait }
import ./page_steps { open_page }
import ./ride_steps { hold_key, speedometer, start_riding }

with test_tabs

fn held(tab: BrowserTab) -> List<Text> { tab.texts(css(".hold[aria-pressed=true]")) }

test "the canvas shows a blue sky over a gray road" {
  tab = open_page()
  wait(1s)
  (sky, road) = (tab.color_at(css("canvas"), 350.0, 2.0), tab.color_at(css("canvas"), 350.0, 420.0))
  expect sky.b > sky.r + 50
  expect road.r > road.g > road.b > road.r - 40
}

test "the bicycle holds the chosen pace by itself in the run-up, and the choice is remembered" {
  tab = open_page()
  tab.click("Brisk 30 km/h")
  tab.reload()
  tab.click("Start riding")
  hold_key(tab, "down", 2s)
  expect speedometer(tab) == "30.0"
  expect tab.is_visible("This is 30 km/h. Watch how the road goes by.")
}

test "the keys pedal and brake, and letting go coasts" {
  (pedal, brake) = each(("up", "down"), ("w", "s"))
  tab = open_page()
  start_riding(tab)
  hold_key(tab, pedal, 2s)
  expect speedometer(tab) == "28.0"
  wait(1s)
  expect speedometer(tab) == "27.0"
  hold_key(tab, brake, 1s)
  expect speedometer(tab) == "22.5"
}

test "after six seconds the speedometer goes, and no number is left on the screen" {
  tab = open_page()
  start_riding(tab)
  wait(5500ms)
  expect speedometer(tab) == "19.5" and tab.count(role(:progressbar)) == 1
  wait(1s)
  expect tab.texts(role(:status)).has("Now keep that pace by sight alone.")
  expect not tab.screen().bytes.any(it => it.is_digit())
  expect tab.count(role(:progressbar)) == 0
}

test "the brake wins over the pedals, and letting go of one key leaves another held" {
  tab = open_page()
  start_riding(tab)
  for key in ["up", "w", "down"] { tab.key_down(key) }
  expect held(tab) == ["Brake"]
  for key in ["down", "up"] { tab.key_up(key) }
  expect held(tab) == ["Pedal"]
  tab.key_up("w")
  expect held(tab) == []
}

test "a button is held until the pointer lets go, even somewhere else" {
  tab = open_page()
  start_riding(tab)
  tab.hover("Pedal")
  tab.pointer_down()
  tab.point_at(css("canvas"), 100.0, 200.0)
  wait(1s)
  tab.pointer_up()
  expect speedometer(tab) == "26.5" and held(tab) == []
}

test "Space holds the button that has the focus" {
  tab = open_page()
  start_riding(tab)
  tab.focus("Brake")
  hold_key(tab, "space", 1s)
  expect speedometer(tab) == "20.5" and held(tab) == []
}

test "Enter holds the button that has the focus, until it's let go" {
  tab = open_page()
  start_riding(tab)
  tab.focus("Pedal")
  hold_key(tab, "enter", 2s)
  expect speedometer(tab) == "28.0"
  wait(1s)
  expect speedometer(tab) == "27.0"
}

test "two fingers work together, and an interrupted touch lets go" {
  tab = open_blank_tab()
  tab.add_touch_screen()
  tab.visit("/")
  tab.tap("Start riding")
  tab.finger_down("Pedal", 40.0, 40.0)
  tab.finger_down("Brake", 40.0, 40.0, finger: 2)
  expect held(tab) == ["Brake"]
  tab.finger_up(finger: 2)
  expect held(tab) == ["Pedal"]
  tab.cancel_touch()
  expect held(tab) == []
}

test "a pause stops the ride and the speedometer's time, and lets go of the pedals" {
  tab = open_page()
  start_riding(tab)
  tab.key_down("up")
  wait(1s)
  tab.press("escape")
  wait(10s)
  expect tab.is_visible("Keep riding") and speedometer(tab) == "26.5"
  if each(true, false) { tab.press("escape") } else { tab.click("Keep riding") }
  wait(1s)
  expect not tab.is_visible("Keep riding") and speedometer(tab) == "25.5"
}

test "holding Escape down leaves the ride paused" {
  tab = open_page()
  start_riding(tab)
  tab.key_down("escape")
  tab.key_repeat("escape")
  tab.key_up("escape")
  wait(2s)
  expect speedometer(tab) == "25.0" and tab.is_visible("Keep riding")
}

test "holding a key down does no more than pressing it, in a ride or in a pause" {
  set_time_limit(2m)
  focused = each("Pedal", "Pause", "Keep riding", "Tree shadows")
  tab = open_page()
  for key in ["escape", "enter", "space", "up", "down"] {
    tab.reload()
    tab.click("Start riding")
    if focused is "Keep riding" | "Tree shadows" { tab.click("Pause") }
    tab.focus(focused)
    tab.key_down(key)
    pressed = tab.screen()
    for _ in 0..3 {
      tab.key_repeat(key)
      expect (key, tab.screen()) == (key, pressed)
    }

    tab.key_up(key)
  }
}

test "leaving the tab pauses the ride" {
  tab = open_page()
  start_riding(tab)
  tab.hide()
  wait(1m)
  tab.show()
  wait(1s)
  expect tab.is_visible("Keep riding") and speedometer(tab) == "25.0"
}

// Tabbing past the last control takes the focus out of the page, which stays in view.
test "losing the focus pauses the ride, and lets go of the pedals" {
  tab = open_page()
  start_riding(tab)
  tab.key_down("up")
  tab.focus("Pedal")
  tab.press("tab")
  expect tab.is_focused("Pause") and held(tab) == ["Pedal"]
  tab.press("tab")
  wait(2s)
  expect tab.is_visible("Keep riding") and speedometer(tab) == "25.0" and held(tab) == []
}

test "a ride that's given up leaves nothing behind in the next one" {
  tab = open_page()
  start_riding(tab)
  hold_key(tab, "down", 7s)
  tab.click("Pause")
  tab.click("Give up this ride")
  start_riding(tab)
  wait(1s)
  expect speedometer(tab) == "24.0"
}

test "a ride that's given up isn't saved, and its link's road stays on offer" {
  tab = open_page(address: "/?road=7")
  tab.click("Start riding")
  wait(8s)
  tab.click("Pause")
  tab.click("Give up this ride")
  expect tab.is_visible("Your link leads to road 7.")
  tab.click("Logbook")
  expect tab.is_visible("No rides at Steady yet.")
}

test "riding at one frame a second loses no time" {
  tab = open_page()
  tab.set_frame_rate(1)
  start_riding(tab)
  wait(4s)
  expect speedometer(tab) == "21.0"
}

test "random clicks, keys and reloads never break the page" {
  set_time_limit(3m)
  open_page().run_random_steps(40)
}
