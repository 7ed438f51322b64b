import test_tabs { BrowserTab, css, open_blank_tab, wait }
import ./page_steps { chosen_speeds, open_page, ride_button, slider, store_ride }
import ./ride_steps { is_in_review, ride_up_to_the_line, start_riding }

with test_tabs

// Returns at the moment when the review appears.
fn cross_the_line(tab: BrowserTab) {
  tab.set_frame_rate(10)
  while not is_in_review(tab) { wait(100ms) }
}

fn middle_of(tab: BrowserTab, target: Str) -> (F64, F64) {
  box = tab.bounding_box(target)
  (box.x + box.width / 2.0, box.y + box.height / 2.0)
}

fn touch(tab: BrowserTab, place: (F64, F64), time: Duration) {
  tab.finger_down(css("main"), place.0, place.1)
  wait(time)
  tab.finger_up()
}

test "a last tap where Pedal or Brake was leaves the shadows off, and doesn't skip the replay" {
  set_time_limit(4m)
  (width, height) = each((375, 667), (320, 640), (390, 844))
  tab = open_blank_tab()
  tab.add_touch_screen()
  tab.set_frame_rate(2)
  tab.visit("/?road=7")
  tab.click("Tree shadows")
  start_riding(tab)
  ride_up_to_the_line(tab, :aiming_like(:pace_keeper))
  tab.resize(width, height)
  (pedal, brake) = (middle_of(tab, "Pedal"), middle_of(tab, "Brake"))
  cross_the_line(tab)
  expect tab.texts(css("h1")) == ["None of the scenery fooled you."]

  wait(300ms)
  for (place, time, second) in [(pedal, 200ms, "0"), (brake, 400ms, "0"), (pedal, 400ms, "1")] {
    touch(tab, place, time)
    expect not tab.is_checked("Tree shadows") and tab.value(slider) == second
  }

  other_tab = open_page()
  expect not other_tab.is_checked("Tree shadows")
  other_tab.close()
  wait(200ms)
  tab.tap("Tree shadows")
  expect tab.is_checked("Tree shadows")
}

fn scrolled(tab: BrowserTab) -> F64 { -tab.bounding_box(css("main")).y }

test "↓ that's held across the finish doesn't scroll the review, and its next press does" {
  set_time_limit(3m)
  tab = open_page(address: "/?road=7")
  start_riding(tab)
  ride_up_to_the_line(tab, :flat_out)
  tab.resize(1280, 720)
  tab.key_down("down")
  cross_the_line(tab)
  for _ in 0..10 {
    wait(200ms)
    tab.key_repeat("down")
  }

  tab.key_up("down")
  expect scrolled(tab) == 0.0
  tab.press("down")
  wait(500ms)
  expect scrolled(tab) > 0.0
}

// A review that stands still, at the moment when it appears.
fn finish_a_sprint() -> BrowserTab {
  tab = open_page(address: "/?road=7")
  tab.set_reduced_motion(true)
  start_riding(tab)
  ride_up_to_the_line(tab, :flat_out)
  tab.resize(700, 680)
  cross_the_line(tab)
  tab
}

// All that a press could change.
fn state_of(tab: BrowserTab) -> (Text, F64, Text?) {
  (tab.screen(), scrolled(tab), tab.stored(:local, "settings"))
}

test "for a second after the finish, no control answers a finger, the mouse or a riding key" {
  set_time_limit(4m)
  tab = finish_a_sprint()
  wait(999ms)
  before = state_of(tab)
  boxes = tab.bounding_boxes(css("button, input, label, a, .plot")).filter(it => it.y < 680.0)
  expect boxes.size == 12
  for box in boxes {
    (x, y) = (box.x + box.width / 2.0, box.y + 5.0)
    touch(tab, (x, y), 0s)
    tab.finger_down(css("main"), x, y)
    tab.finger_move(css("main"), x + 40.0, y - 40.0)
    tab.finger_up()
    tab.point_at(css("main"), x, y)
    tab.pointer_down()
    tab.pointer_up()
    expect (box, state_of(tab)) == (box, before)
  }

  for target in [css("h1"), "Ride again", "Tree shadows", slider] {
    for key in ["up", "down", "w", "s", "space"] { tab.press_in(target, key) }
    expect (target, state_of(tab)) == (target, before)
  }

  wait(1ms)
  tab.click("4×")
  expect chosen_speeds(tab) == ["4×"]
}

type Press = finger | mouse | space

fn begin(tab: BrowserTab, press: Press, target: Str) {
  match press {
    :finger => tab.finger_down(target, 10.0, 10.0)
    :mouse => {
      tab.point_at(target, 10.0, 10.0)
      tab.pointer_down()
    }
    :space => {
      tab.focus(target)
      tab.key_down("space")
    }
  }
}

// A control that isn't a button is dragged along first.
fn end(tab: BrowserTab, press: Press, target: Str) {
  x = if target == "4×" { 10.0 } else { 150.0 }
  match press {
    :finger => {
      tab.finger_move(target, x, 10.0)
      tab.finger_up()
    }
    :mouse => {
      tab.point_at(target, x, 10.0)
      tab.pointer_up()
    }
    :space => {
      tab.key_repeat("space")
      tab.key_up("space")
    }
  }
}

test "a press that began in that second does nothing however long it's held, and the next works" {
  set_time_limit(4m)
  (press, target) = each(
    (Press.mouse, "4×"),
    (Press.space, "4×"),
    (Press.finger, slider),
    (Press.mouse, slider),
    (Press.finger, ".plot"),
  )
  control = if target == ".plot" { css(target) } else { "{target}" }
  tab = finish_a_sprint()
  before = state_of(tab)
  wait(900ms)
  for is_too_soon in [true, false] {
    begin(tab, press, control)
    wait(3s)
    end(tab, press, control)
    expect (state_of(tab) == before) == is_too_soon
  }
}

test "a review that's opened from the logbook answers at once, even just after a finish" {
  set_time_limit(3m)
  tab = open_page(address: "/?road=7")
  store_ride(tab, 0, :fog_hurrier, 8)
  start_riding(tab)
  ride_up_to_the_line(tab, :flat_out)
  tab.resize(700, 680)
  cross_the_line(tab)
  tab.press_in("Logbook", "enter")
  tab.click(ride_button(1, "Open"))
  tab.click("4×")
  tab.press_in("Tree shadows", "space")
  expect chosen_speeds(tab) == ["4×"] and not tab.is_checked("Tree shadows")
}
