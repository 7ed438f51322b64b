// Measures the painted shadows, by comparing a still picture with and without them. Places are in
// the page's pixels, which are about the same size on every screen, and not in the canvas's own.
import test_tabs { BrowserTab, css, wait }
import ./scene/color { Color, hex }
import ./scene/curves { whole }
import ./scene/shapes { Point, at }

// The browser dithers a gradient, so each place on a line is the average of two neighbors.
type Line = List<(Point, Point)>

pub data Sample { place: Point, darkening: F64, bare: Color }

fn colors_along(tab: BrowserTab, line: Line) -> List<Color> {
  var colors = List<Color>()
  for (one, other) in line {
    a = tab.color_at(css("canvas"), one.x, one.y)
    b = tab.color_at(css("canvas"), other.x, other.y)
    colors.push(Color { red: F64(a.r + b.r), green: F64(a.g + b.g), blue: F64(a.b + b.b) } * 0.5)
  }

  colors
}

fn measure(tab: BrowserTab, line: Line) -> List<Sample> {
  wait(500ms)
  shaded = colors_along(tab, line)
  tab.click("Tree shadows")
  wait(500ms)
  bare = colors_along(tab, line)
  tab.click("Tree shadows")
  List.filled_by(line.size, i => {
    Sample { place: line[i].0, darkening: 1.0 - shaded[i].green / bare[i].green, bare: bare[i] }
  })
}

fn are_alike(a: Color, b: Color, within: F64) -> Bool {
  change = a - b
  [change.red, change.green, change.blue].all(it => it.abs() <= within)
}

// A trunk, a tuft or a cyclist may cut a shadow off, since it stands in front of it. Some tufts
// have the verge's own green, so colors can't tell there, and `check_open_ground` is for the verge.
fn are_on_one_surface(a: Sample, b: Sample) -> Bool {
  are_alike(a.bare, b.bare, 2.0) and not are_alike(a.bare, hex(0x7c9c48), 8.0)
}

fn check_faint_and_soft(samples: [Sample]) {
  expect samples.filter(it => not (0.0 <= it.darkening <= 0.12)) == []
  steps = List
    .filled_by(samples.size - 1, i => (samples[i], samples[i + 1]))
    .filter(((a, b)) => are_on_one_surface(a, b))
  expect steps.size > samples.size / 2
  expect steps.filter(((a, b)) => (a.darkening - b.darkening).abs() >= 0.025) == []
}

// Goes down three columns of the ground, and then right across a far shadow, to take in its ends.
// `left` and `right` pick out a pane, as shares of the canvas's width. Some shadow has to reach
// `at_least`, or a picture with none would pass.
pub fn check_shadows(tab: BrowserTab, left: F64 = 0.0, right: F64 = 1.0, at_least: F64 = 0.08) {
  canvas = tab.bounding_box(css("canvas"))
  (from, width) = ((left * canvas.width).ceil(), (right - left) * canvas.width - 2.0)
  horizon = (0.45 * canvas.height).floor()
  var columns = List<Sample>()
  for share in [0.3, 0.56, 0.75] {
    x = (from + share * width).floor()
    heights = List.filled_by(whole(canvas.height - horizon), i => horizon + F64(i))
    column = measure(tab, heights.map(y => (at(x, y), at(x + 1.0, y))))
    check_faint_and_soft(column)
    columns.append(column)
  }

  expect columns.any(it => it.darkening >= at_least)
  far = columns.filter(it => it.darkening >= 0.75 * at_least).min_by(it => whole(it.place.y))
    else panic("a shadow was just found")
  places = List.filled_by(whole(width), i => from + F64(i))
  check_faint_and_soft(
    measure(tab, places.map(x => (at(x, far.place.y), at(x, far.place.y + 1.0))))
  )
}

// For a line on which nothing stands in front of the ground, so that every step counts, whatever
// the surface.
fn check_every_step(tab: BrowserTab, line: Line) -> List<Sample> {
  samples = measure(tab, line)
  expect samples.filter(it => not (0.0 <= it.darkening <= 0.12)) == []
  steps = List.filled_by(samples.size - 1, i => (samples[i], samples[i + 1]))
  expect steps.filter(((a, b)) => (a.darkening - b.darkening).abs() >= 0.025) == []
  samples
}

// Goes along places in one row of pixels.
pub fn check_open_ground(tab: BrowserTab, places: [Point]) -> List<Sample> {
  check_every_step(tab, places.map(it => (it, at(it.x, it.y + 1.0))))
}

// Goes down the road from the saddle, in a window of 700 by 500, and takes each pixel by itself.
pub fn check_middle_of_road(tab: BrowserTab) {
  places = List.filled_by(270, i => at(380.0, F64(230 + i)))
  expect check_every_step(tab, places.map(it => (it, it))).any(it => it.darkening > 0.08)
}
