import test_tabs { wait }
import ../page_steps { open_page, slider, stand_at }
import ../ride_steps { hold_key, ride_to_review, start_riding }
import ../rules/route { Route }
import ../shadow_meter { check_open_ground, check_shadows }
import ./camera { Eye }

with test_tabs

test "shadows are faint and soft on all sides, in a window of any shape" {
  set_time_limit(4m)
  (width, height) = each((390, 800), (800, 300), (1920, 1080))
  tab = open_page()
  tab.set_reduced_motion(true)
  tab.resize(width, height)
  check_shadows(tab)
}

test "at top speed, shadows are faint and soft in the fog and on a hill" {
  set_time_limit(4m)

  // Each time there's a shadow about 5 m ahead.
  (time, at_least) = each((62s, 0.04), (39s, 0.08))
  tab = open_page(address: "/?road=7")
  start_riding(tab)
  tab.resize(100, 100)
  hold_key(tab, "w", time)
  tab.resize(700, 500)
  tab.click("Pause")
  check_shadows(tab, at_least: at_least)
}

test "shadows are faint and soft in both panes of a split replay" {
  set_time_limit(4m)
  tab = open_page(address: "/?road=7")
  start_riding(tab)
  ride_to_review(tab, :flat_out)
  tab.click("Pause")

  // The ghost is under the first close poplars, and the rider under the second.
  tab.type(slider, "40")
  wait(2s)
  check_shadows(tab, right: 0.5)
  check_shadows(tab, left: 0.5)
}

test "shadows are as soft on a phone's dense screen, from the saddle and in the replay" {
  set_time_limit(4m)
  tab = open_page(address: "/?road=7")
  tab.set_reduced_motion(true)
  tab.resize(390, 800, pixel_ratio: 3.0)
  check_shadows(tab)

  start_riding(tab)
  ride_to_review(tab, :flat_out)
  tab.resize(390, 800, pixel_ratio: 3.0)
  tab.type(slider, "40")
  wait(2s)
  check_shadows(tab, left: 0.5)
}

// Whether something that stands at `foot`, and is this many pixels wide and tall, may hide a place.
fn may_hide(place: Point, foot: Point, width: F64, height: F64) -> Bool {
  (place.x - foot.x).abs() < width / 2.0 + 1.5 and -2.5 < foot.y - place.y < height + 2.5
}

// Some tufts have the verge's own green, so this goes by where the tufts and the trunks stand.
fn is_open_ground(camera: Camera, side: F64, place: Point) -> Bool {
  for meter in 261..272 {
    slice = camera.slice(F64(meter))
    foot = slice.point(3.7 * side)
    if meter % 5 == 0 and may_hide(place, foot, 0.5 * slice.scale, 3.0 * slice.scale) {
      return false
    }

    for half in 0..2 {
      tuft = 2 * slice.place(side) + half
      spot = camera.slice(F64(meter) + (F64(half) + scatter(tuft, 0)) / 2.0)
      size = spot.scale * blend(0.5, 1.0, scatter(tuft, 6))
      root = spot.point(side * blend(2.42, 2.7, scatter(tuft, 4)))
      has_flower = scatter(tuft, 7) < 1.0 / 3.0
      if may_hide(place, root, 0.34 * size, size * if has_flower { 0.48 } else { 0.3 }) {
        return false
      }
    }
  }

  true
}

test "shadows are soft right across both verges, from the road's shoulder out into the field" {
  set_time_limit(4m)
  tab = stand_at(260.0, frames_per_second: 25)
  route = Route(7)
  camera = Camera(route, Eye { meter: 260.0, side: 0.0, height: 1.5 }, 1200.0, 600.0)
  for side in [-1.0, 1.0] {
    // Each 10 cm has to be seen in shadow, or the tufts could be hiding an edge.
    var seen = Set<Int>()
    for meter in [264.1, 264.4, 264.7, 265.0, 265.3, 265.6, 265.9, 269.5, 270.4] {
      slice = camera.slice(meter)
      shoulder = at(slice.point(2.27 * side).x.floor(), slice.y.floor())
      places = List
        .filled_by(whole(1.7 * slice.scale), i => at(shoulder.x + side * F64(i), shoulder.y))
        .filter(it => is_open_ground(camera, side, it))
      for sample in check_open_ground(tab, places) {
        if sample.darkening > 0.04 {
          seen.add(whole(10.0 * (sample.place.x - slice.x).abs() / slice.scale))
        }
      }
    }

    expect List.filled_by(16, i => 23 + i).filter(it => not seen.has(it)) == []
  }
}
