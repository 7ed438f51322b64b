import test_tabs { BrowserTab, css, role, wait }
import ../page_steps { figures, open_page, ride_key, slider, store_earlier_rides, store_ride }
import ../ride_steps { ride_to_review, speedometer, start_riding }
import ../shadow_meter { check_shadows }

with test_tabs

// The figures of the bold fog hurrier's ride of road 7 were worked out separately from this code.
fn check_summary(tab: BrowserTab) {
  expect tab.texts(css("h1")) == ["You hurried in the fog and dawdled between the walls."]
  expect tab.is_visible("Road 7 at 25 km/h") and tab.attribute("this link", "href") == "?road=7"
  expect figures(tab) == ["1.5 km/h", "25.1 km/h", "0.7 s ahead", "1.5 km/h off"]
  expect tab.texts(css("tbody td")).chunks(4).map(row => row.join(" | ")) == [
    "Fog | 21.6 → 27.5 km/h | 25.4 → 27.9 km/h | +2.6 km/h Hurried",
    "Close poplars | 28.9 → 25.6 km/h | 28.3 → 25.3 km/h | +0.3 km/h No clear effect",
    "Open fields | 25.5 → 25.0 km/h | 23.9 → 25.1 km/h | −0.1 km/h No clear effect",
    "Sparse poplars | 25.0 → 25.0 km/h | 23.0 → 25.1 km/h | −0.1 km/h No clear effect",
    "Stone walls | 24.4 → 22.4 km/h | 25.1 → 22.2 km/h | −2.8 km/h Dawdled",
  ]
  expect tab.screen().contains("0.45 km/h above both its entry speed and the average of all ten")
}

// The ride ranged from 20.1 to 30.4 km/h, so the axis has 20 at a height of 80, and 31 at 6.
fn check_chart(tab: BrowserTab) {
  expect tab.texts(css(".axis small")) == ["31", "25", "20"]
  expect tab.texts(css(".stretches .sr-only"))[..3]
    == ["Open fields", "Stone walls, on a hill", "Fog"]
  expect tab.count(css(".plot rect")) == 10 and tab.count(css("line.pass")) == 10
  expect tab.count(css("rect.scenery-fog:is([x='180'], [x='780'])")) == 2
  expect tab.attribute(css("line.pace"), "y1") == "46.4"

  // The first fog averaged 27.51 km/h, and at 203.1 m the speed was 26.71.
  expect tab.attribute(css("line.pass[x1='195'][x2='240']"), "y1") == "29.5"
  expect (tab.attribute(css("polyline.speed"), "points") else "").contains(" 203.1,34.9 ")

  tab.hover(css(".stretches li:nth-child(2)"))
  wait(500ms)
  expect tab.texts(role(:tooltip)) == ["Stone walls, on a hill"]

  // The first hill is a dip of 0.9 m.
  expect (tab.attribute(css(".profile"), "points") else "").contains(" 150.0,98.2 ")
}

fn rider_tag(tab: BrowserTab) -> Text { tab.texts(css(".of-rider")).join("") }

fn styles(tab: BrowserTab, selector: Str) -> List<Text> {
  style = tab.attribute(css(selector), "style") else ""
  style.split(';').list().map(it => "{it.trim()}").filter(it => it != "").sorted()
}

fn check_replay(tab: BrowserTab) {
  tab.click("Pause")
  tab.type(slider, "30")
  wait(1s)
  expect rider_tag(tab) == "You 26.7 km/h 5.2 m behind"
  expect tab.texts(css(".of-ghost")) == ["Ghost 25.0 km/h"]
  expect styles(tab, ".marker.speed") == ["left: 21.16%", "top: 34.9%"]
  expect styles(tab, ".marker.pace") == ["left: 21.7%", "top: 46.4%"]

  tab.click("Play")
  wait(2s)
  expect rider_tag(tab) == "You 27.2 km/h 3.8 m behind"

  // It stops at the end, and then plays again from the start.
  tab.type(slider, "137")
  wait(1s)
  tab.click("Play")
  wait(2s)
  expect rider_tag(tab) == "You 25.5 km/h 0.2 m behind"
  tab.click("Pause")
}

fn check_seeking_by_chart(tab: BrowserTab) {
  chart = css(".plot")
  width = tab.bounding_box(chart).width
  tab.point_at(chart, width / 2.0, 20.0)
  tab.pointer_down()
  expect rider_tag(tab) == "You 22.0 km/h 3.3 m behind"
  tab.point_at(chart, -20.0, 20.0)
  tab.pointer_up()
  tab.point_at(chart, width / 2.0, 20.0)
  expect rider_tag(tab) == "You 25.0 km/h side by side"
}

fn check_cyclists_at_start(tab: BrowserTab) {
  tab.type(slider, "0")
  wait(1s)
  canvas = tab.bounding_box(css("canvas"))
  (middle, offset, backs) = (canvas.width / 2.0, 0.17 * canvas.height, 0.61 * canvas.height)
  left = tab.color_at(css("canvas"), middle - offset, backs)
  right = tab.color_at(css("canvas"), middle + offset, backs)
  expect left.b > left.r + 15 and right.r > right.b + 100
}

fn road_brightness(tab: BrowserTab) -> Int {
  wait(1s)
  canvas = tab.bounding_box(css("canvas"))
  [0.7, 0.8, 0.9].sum(
    down => tab.color_at(css("canvas"), canvas.width / 2.0, down * canvas.height).g
  )
}

fn check_shadow_switch_while_paused(tab: BrowserTab) {
  tab.type(slider, "38")
  shaded = road_brightness(tab)
  check_shadows(tab)
  tab.click("Tree shadows")
  expect road_brightness(tab) > shaded
}

// A whole ride is slow to play, so this one is put to several uses.
test "a finished ride is summed up, charted and replayed, and another can follow" {
  set_time_limit(4m)
  tab = open_page(address: "/?road=7")
  start_riding(tab)
  ride_to_review(tab, :aiming_like(:bold_fog_hurrier))
  check_summary(tab)
  check_chart(tab)
  check_replay(tab)
  check_seeking_by_chart(tab)
  check_cyclists_at_start(tab)
  check_shadow_switch_while_paused(tab)

  tab.click("Ride a new road")
  wait(4s)
  expect speedometer(tab) == "24.0"
}

test "a rhythm that drifts is shown as not confirmed, without a verdict's color, and is saved" {
  set_time_limit(3m)
  tab = open_page(address: "/?road=7")
  start_riding(tab)
  ride_to_review(tab, :in_drifting_rhythm)
  tab.resize(360, 700)
  expect tab.texts(css("h1")) == ["No scenery clearly fooled you."]
  expect tab.texts(css("tbody tr:last-child td"))
    == ["Open fields", "28.1 → 28.7 km/h", "42.6 → 41.2 km/h", "−0.5 km/h Not confirmed"]
  expect tab.count(css(".hurried, .dawdled")) == 0 and tab.is_visible("Forget 1 saved ride")
  expect not tab.screen().contains("couldn't be saved")
}

test "pedaling flat out gets an explanation, and no table" {
  set_time_limit(3m)
  tab = open_page(address: "/?road=7")
  start_riding(tab)
  ride_to_review(tab, :flat_out)
  tab.resize(700, 500)
  expect tab.texts(css("h1")) == ["That ride strayed too far to test the scenery."]
  expect tab.count(css("table")) == 0 and not tab.screen().contains("saved ride")
  check_split_picture(tab)
}

// By now the rider is in the first fog, and the ghost is far behind under a clear sky.
fn check_split_picture(tab: BrowserTab) {
  tab.click("Pause")
  tab.type(slider, "19")
  wait(2s)
  width = tab.bounding_box(css("canvas")).width
  ghosts_sky = tab.color_at(css("canvas"), 0.25 * width, 1.0)
  riders_sky = tab.color_at(css("canvas"), 0.75 * width, 1.0)
  expect ghosts_sky.b > ghosts_sky.r + 50 and (riders_sky.b - riders_sky.r).abs() < 5
}

// These figures were worked out separately from this code.
table Sprint | pace: Int | miss: Str | average: Str | finish: Str | lead: Str | ghost_along: Str {
  easy       | 20        | "28.0"    | "48.0"       | "97.8"      | "168.5"   | "17.36%"
  brisk      | 30        | "19.4"    | "49.4"       | "43.4"      | "130.0"   | "26.04%"
}

test "at another pace, the score, the ghost and the chart all go by that pace" {
  set_time_limit(3m)
  sprint = each(Sprint.easy, Sprint.brisk)
  tab = open_page(address: "/?road=7")
  tab.click(css(".paces small", text: "{sprint.pace} km/h"))
  start_riding(tab)
  ride_to_review(tab, :flat_out)

  // Choosing a pace in another tab doesn't change the one that was ridden.
  open_page().click("Steady 25 km/h")
  tab.click("Pause")
  tab.type(slider, "30")
  expect tab.is_visible("Road 7 at {sprint.pace} km/h")
  expect figures(tab) == ["{sprint.miss} km/h", "{sprint.average} km/h", "{sprint.finish} s ahead"]
  expect tab.texts(css(".of-ghost")) == ["Ghost {sprint.pace}.0 km/h"]
  expect rider_tag(tab) == "You 50.0 km/h {sprint.lead} m ahead"

  pace_line = tab.attribute(css("line.pace"), "y1") else ""
  expect styles(tab, ".marker.pace") == ["left: {sprint.ghost_along}", "top: {pace_line}%"]
  expect styles(tab, ".axis small:nth-child(2)") == ["top: {pace_line}%"]
  expect tab.texts(css(".axis small"))[1] == "{sprint.pace}"

  tab.click("Ride again")
  expect speedometer(tab) == "{sprint.pace}.0"
  tab.click("Pause")
  tab.click("Give up this ride")
  expect tab.texts(css(".paces [aria-pressed=true] small")) == ["{sprint.pace} km/h"]
}

test "a ride joins the roads at its pace, until all are forgotten" {
  set_time_limit(4m)
  tab = open_page()
  store_earlier_rides(tab)
  store_ride(tab, 0, :fog_hurrier, 8)
  store_ride(tab, 1, :fog_hurrier, 9)
  store_ride(tab, 2, :pace_keeper, 7, pace: :brisk)
  tab.visit("/?road=7")
  start_riding(tab)
  ride_to_review(tab, :aiming_like(:bold_fog_hurrier))
  expect tab.is_visible("Over 3 roads") and tab.is_visible("0.7 km/h off")
  fog = css("tbody tr:first-child .effect")
  expect tab.texts(fog) == ["+2.6 km/h Hurried", "+2.2 km/h Usually hurried"]
  expect styles(tab, ".hurried .gauge span") == ["left: 50%", "width: 32%"]
  expect styles(tab, ".usually_dawdled .gauge span") == ["left: 23%", "width: 27%"]

  // Only a scenery that's named has a verdict's color.
  expect tab.texts(css(".hurried, .dawdled")) == ["+2.6 km/h Hurried", "−2.8 km/h Dawdled"]
  expect tab.texts(css(".usually_hurried, .usually_dawdled"))
    == ["+2.2 km/h Usually hurried", "−2.2 km/h Usually dawdled"]

  for (width, height) in [
    (1024, 768), (844, 390), (800, 360), (769, 360), (667, 375), (320, 568), (360, 700),
  ] {
    tab.resize(width, height)
    expect not tab.overflows_horizontally(css("html, div:has(> table), td"))
  }

  tab.click("Forget 6 saved rides")
  tab.press("escape")
  tab.click("Forget 6 saved rides")
  tab.click("Forget them")
  expect tab.texts(fog) == ["+2.6 km/h Hurried"] and not tab.is_visible("0.7 km/h off")
  expect tab.stored(:local, "logbook") is none
  expect not tab.screen().contains("saved ride") and tab.stored_file(ride_key(2)) is none

  tab.click("Change pace")
  expect tab.is_visible("Start riding") and not tab.screen().contains("Your link")
}

test "a link names a road, unless there's no such road" {
  tab = open_page(address: "/?road=65535")
  expect tab.is_visible("Your link leads to road 65535.")
  for road in ["65536", "-1", "poplar", ""] {
    tab.visit("/?road={road}")
    expect tab.is_visible("Start riding") and not tab.screen().contains("Your link")
  }
}
