import test_tabs { BrowserTab, TestColor, css, open_blank_tab, wait }
import ../page_steps {
  chosen_speeds, figures, open_latest_ride, open_page, open_saved_replay, slider, store_ride,
}
import ../ride_steps { ride_to_review, start_riding }

with test_tabs

test "with reduced motion the replay waits for Play, and otherwise it starts by itself" {
  set_time_limit(3m)
  is_reduced = each(true, false)
  tab = open_page()
  tab.set_reduced_motion(is_reduced)
  start_riding(tab)
  ride_to_review(tab, :flat_out)
  if is_reduced {
    wait(3s)
    expect tab.value(slider) == "0"
    tab.type(slider, "20")
    wait(3s)
    expect tab.value(slider) == "20"
    tab.click("Play")
  }

  tab.type(slider, "10")
  wait(3s)
  expect tab.value(slider) == "13"
}

// The replay of a sprint, waiting at its start. It has enough frames to show a split as it opens.
fn open_sprint_replay() -> BrowserTab {
  tab = open_page(address: "/?road=7")
  tab.set_reduced_motion(true)
  start_riding(tab)
  ride_to_review(tab, :flat_out)
  tab.resize(500, 500)
  tab.set_frame_rate(10)
  wait(1s)
  tab
}

// A row of pixels across the roadside and the cyclists, after this long.
fn picture_after(tab: BrowserTab, time: Duration) -> List<TestColor> {
  wait(time)
  var colors = List<TestColor>()
  for x in 0..450 by 15 { colors.push(tab.color_at(css("canvas"), F64(x), 120.0)) }
  colors
}

test "skipping to where the rider is 360 m ahead doesn't fly the picture there" {
  set_time_limit(3m)
  tab = open_sprint_replay()
  tab.type(slider, "60")
  expect picture_after(tab, 100ms) == picture_after(tab, 1s)
}

type Skip = to_second(Int) | along_chart(F64) | by_key(Literal) | play_again

fn skip(tab: BrowserTab, way: Skip) {
  match way {
    :to_second(second) => tab.type(slider, "{second}")
    :by_key(key) => tab.press_in(slider, key)
    :along_chart(share) => {
      tab.point_at(css(".plot"), share * tab.bounding_box(css(".plot")).width, 20.0)
      tab.pointer_down()
      tab.pointer_up()
    }
    :play_again => {
      tab.press_in(slider, "end")
      wait(1s)
      tab.click("Play")
    }
  }
}

test "however the replay is skipped, the next frame shows the place, and stays there" {
  set_time_limit(3m)
  tab = open_sprint_replay()

  // These go by turns to where the cyclists are apart, and to where they're together.
  skips: List<Skip> = [
    :to_second(7), :to_second(2), :along_chart(0.7), :along_chart(0.01),
    :by_key("end"), :by_key("home"), :to_second(40), :play_again,
  ]

  for is_playing in [false, true] {
    for way in skips {
      if is_playing { tab.click("Play") }
      skip(tab, way)
      first = picture_after(tab, 100ms)
      if tab.is_visible("Pause") { tab.click("Pause") }
      expect (way, first) == (way, picture_after(tab, 1s))
    }
  }
}

test "the left arrow rewinds a replay that's playing" {
  set_time_limit(3m)
  tab = open_sprint_replay()
  tab.type(slider, "50")
  tab.click("Play")
  for _ in 0..10 {
    wait(100ms)
    tab.press_in(slider, "left")
  }

  expect tab.value(slider) == "40"
}

test "each arrow moves the slider by one, at any moment of a second and at both ends" {
  set_time_limit(3m)
  tab = open_sprint_replay()

  // The sprint lasts a little over 73 seconds.
  for (key, second) in [("end", 74), ("left", 73), ("right", 74), ("home", 0), ("right", 1)] {
    tab.press_in(slider, key)
    wait(100ms)
    expect (key, tab.value(slider)) == (key, "{second}")
  }

  tab.click("Play")
  for tenths in 0..10 {
    for (key, second) in [("left", 29), ("right", 31)] {
      tab.type(slider, "30")
      wait(100ms * tenths)
      tab.press_in(slider, key)
      expect (tenths, key, tab.value(slider)) == (tenths, key, "{second}")
    }
  }
}

fn tags_at(tab: BrowserTab, second: Int) -> List<Text> {
  tab.type(slider, "{second}")
  wait(1s)
  tab.texts(css(".of-ghost, .of-rider small"))
}

// A bar of the page's own color stands between two panes.
fn is_split(tab: BrowserTab) -> Bool {
  middle = tab.color_at(css("canvas"), tab.bounding_box(css("canvas")).width / 2.0, 2.0)
  (middle.r, middle.g, middle.b) == (0xfb, 0xf6, 0xea)
}

test "the ghost waits at the finish for a rider who never pedals, until the replay is rewound" {
  set_time_limit(5m)
  tab = open_page(address: "/?road=7")
  tab.set_reduced_motion(true)
  start_riding(tab)
  ride_to_review(tab, :not_at_all)
  tab.resize(700, 500)
  expect tags_at(tab, 100) == ["Ghost 25.0 km/h", "492.2 m behind"]
  expect tags_at(tab, 300) == ["Ghost Finished", "478.4 m behind"] and is_split(tab)
  expect tags_at(tab, 632) == ["Ghost Finished", "1.2 m behind"] and not is_split(tab)

  tab.click("Play")
  wait(2s)
  expect tab.texts(css(".of-ghost, .of-rider small")) == ["Ghost Finished", "494.6 s behind"]
  expect figures(tab)[2] == "494.6 s behind" and tab.is_visible("Play")
  expect tags_at(tab, 100) == ["Ghost 25.0 km/h", "492.2 m behind"] and is_split(tab)
}

// The sprint takes 73.2 seconds, in which the ghost goes 508.3 m.
test "a rider who wins ends the replay some meters ahead of a ghost that's still riding" {
  set_time_limit(3m)
  expect tags_at(open_sprint_replay(), 74) == ["Ghost 25.0 km/h", "451.9 m ahead"]
}

// The slider's second, and the rider's tag.
fn moment(tab: BrowserTab) -> Text { "{tab.value(slider)} s: {tab.texts(css(".of-rider"))[0]}" }

test "the replay starts at 1×, and at 4× six seconds of watching play 24 of the ride" {
  tab = open_saved_replay()
  expect tab.texts(css(".segmented button")) == ["1×", "2×", "4×"] and chosen_speeds(tab) == ["1×"]
  tab.click("4×")
  wait(2s)
  expect chosen_speeds(tab) == ["4×"] and tab.value(slider) == "0"
  tab.click("Play")
  wait(6s)
  expect moment(tab) == "24 s: You 22.7 km/h 0.9 m behind"
  expect tab.texts(css(".of-ghost")) == ["Ghost 25.0 km/h"]

  // The ghost has gone 166.7 of the chart's 960 m.
  expect (tab.attribute(css(".marker.pace"), "style") else "").contains("left: 17.36%")
}

test "at one frame a second, each frame takes the replay on by only half a second" {
  tab = open_saved_replay()
  tab.set_frame_rate(1)
  wait(1s)
  tab.click("Play")
  wait(10s)
  expect tab.value(slider) == "5"
}

test "changing speed while the replay plays keeps its moment, and keeps it playing" {
  tab = open_saved_replay()
  tab.click("Play")
  for (speed, time) in [("1×", 3s), ("2×", 5s), ("4×", 3s)] {
    before = moment(tab)
    tab.click(speed)
    expect moment(tab) == before and tab.is_visible("Pause")
    wait(time)
  }

  expect moment(tab) == "25 s: You 22.7 km/h 1.6 m behind"
  expect figures(tab) == ["0.8 km/h", "25.1 km/h", "0.4 s ahead", "0.8 km/h off"]
}

test "at 4× an arrow still skips one second, and the chart skips to the same moment" {
  tab = open_saved_replay()
  skip(tab, :along_chart(0.5))
  halfway = moment(tab)
  tab.click("4×")
  tab.type(slider, "24")
  tab.press_in(slider, "right")
  expect moment(tab) == "25 s: You 22.7 km/h 1.6 m behind"
  tab.press_in(slider, "left")
  expect moment(tab) == "24 s: You 22.7 km/h 0.9 m behind"
  skip(tab, :along_chart(0.5))
  expect moment(tab) == halfway
}

test "at 4× the replay stops on the ride's last moment, and Play starts it over at 4×" {
  tab = open_saved_replay()
  tab.click("4×")
  tab.type(slider, "130")
  tab.click("Play")
  wait(2s)
  expect moment(tab) == "138 s: You 25.0 km/h 3.1 m ahead"
  tab.click("Play")
  wait(3s)
  expect moment(tab) == "12 s: You 25.0 km/h side by side"
}

test "the speeds follow Play in the tab order, and Enter or Space chooses one" {
  tab = open_saved_replay()
  tab.focus("Play")
  for key in ["tab", "tab", "enter"] { tab.press(key) }
  expect chosen_speeds(tab) == ["2×"] and tab.is_focused("2×")
  for key in ["tab", "space"] { tab.press(key) }
  expect chosen_speeds(tab) == ["4×"] and tab.attribute("2×", "aria-pressed") == "false"
  expect tab.is_visible("Play")
}

test "on a phone the replay's controls show whole, and the slider is at least 120 pixels wide" {
  set_time_limit(2m)
  tab = open_blank_tab()

  // The look makes its controls larger for a finger.
  if each(false, true) { tab.add_touch_screen() }
  tab.set_reduced_motion(true)
  tab.set_frame_rate(2)
  tab.visit("/")
  store_ride(tab, 0, :fog_hurrier, 7)
  open_latest_ride(tab)
  for width in [320, 360, 430, 500, 560, 580, 640] {
    tab.resize(width, 640)
    controls = css(".transport :is(button, [type=range], label)")
    boxes = tab.bounding_boxes(controls)
    expect boxes.size == 6 and tab.bounding_box(slider).width >= 120.0
    for i, box in boxes {
      expect 0.0 <= box.x and box.x + box.width <= F64(width)
      expect 0.0 <= box.y and box.y + box.height <= 640.0
      expect not boxes[..i].any(it => it.overlaps(box))
    }

    expect not tab.overflows_horizontally(css("html, .transport, .segmented"))
    expect not tab.overflows_horizontally(controls)
  }
}

// The sprint is 8 m ahead after about 6.2 s, so at 6.4 s the picture is partway through its split.
test "at each speed, a moment of the ride has the same picture, even as it splits" {
  set_time_limit(3m)
  tab = open_sprint_replay()
  var seen = List<List<(Text, List<TestColor>)>>()
  for factor in [1, 2, 4] {
    tab.click("{factor}×")

    // At each speed, a frame then falls on every tenth of a second of the ride.
    tab.set_frame_rate(10 * factor)
    tab.type(slider, "4")
    wait(1s)
    expect not is_split(tab)
    tab.click("Play")
    var frames = List<(Text, List<TestColor>)>()
    for _ in 0..6 {
      picture = picture_after(tab, 800ms / factor)
      frames.push((moment(tab), picture))
    }

    expect is_split(tab) and tab.value(slider) == "8"
    seen.push(frames)
    tab.click("Pause")
  }

  expect seen[1] == seen[0] and seen[2] == seen[0]
}
