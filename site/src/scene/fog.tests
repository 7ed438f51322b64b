import test_tabs { BrowserTab, css }
import ../page_steps { stand_at }
import ./camera { Eye }

// The share of what's at `meter` that shows from the saddle at `eye`.
fn showing(route: Route, eye: F64, meter: F64) -> F64 {
  slice = Camera(route, Eye { meter: eye, side: 0.0, height: 1.5 }, 800.0, 600.0).slice(meter)
  (1.0 - slice.haze) * (1.0 - slice.fog)
}

fn edges(route: Route) -> List<F64> {
  List
    .filled_by(15, i => i)
    .filter(i => route.stretches[i].scenery == :fog)
    .map(i => F64(60 * i + 60))
}

// Another fog can end as little as 60 m before one begins, and takes 14 m to clear.
test "the way to a fog is clear right up to its edge, and what's beyond it is hidden" (seed: u16) {
  route = Route(seed)
  for edge in edges(route) {
    for way in [45.0, 20.0, 5.0, 0.5] {
      expect showing(route, edge - way, edge) > 1.0 - way / 300.0
      expect showing(route, edge - way, edge + 10.0) > 0.5
      expect showing(route, edge - way, edge + 60.0) < 0.01
    }

    expect showing(route, edge - 170.0, edge + 60.0) < 0.01
  }
}

test "nothing pops in or out as a bank comes into sight, is entered and is left" {
  route = Route(u16(each(0..6)))
  for step in -100..3840 {
    eye = F64(step) / 4.0
    for ahead in [5.0, 20.0, 50.0, 100.0, 220.0] {
      expect (showing(route, eye, eye + ahead) - showing(route, eye + 0.25, eye + ahead)).abs()
        < 0.04
    }
  }
}

test "the bank adds nothing to the measured part of a fog" (seed: u16) {
  route = Route(seed)
  for edge in edges(route) {
    for eye in [edge + 15.0, edge + 59.0] {
      expect showing(route, eye, eye + 22.0).is_near((-2.0).exp(), 1e-9)
    }
  }
}

// The last poplars inside a fog still show by about 2%.
fn is_gray(tab: BrowserTab, x: F64, y: F64) -> Bool {
  seen = tab.color_at(css("canvas"), x, y)
  [seen.r - 0xdd, seen.g - 0xe2, seen.b - 0xdf].all(it => it.abs() <= 4)
}

test "31 m before the fog, a soft bank stands between a blue sky and a clear road" with test_tabs {
  set_time_limit(2m)
  tab = stand_at(629.0)

  // The horizon is at 270, so the far hills and the poplars beyond the fog would be here.
  for x in [20.0, 300.0, 600.0, 900.0, 1180.0] {
    for y in [235.0, 250.0, 265.0] { expect (x, y, is_gray(tab, x, y)) == (x, y, true) }
  }

  var blues = List<Int>()
  for y in 140..320 { blues.push(tab.color_at(css("canvas"), 600.0, F64(y)).b) }
  for i in 1..blues.size { expect (blues[i] - blues[i - 1]).abs() <= 12 }

  (sky, road) = (tab.color_at(css("canvas"), 600.0, 2.0), tab.color_at(css("canvas"), 600.0, 330.0))
  expect sky.b > sky.r + 50 and (road.b - 0x96).abs() <= 5
}
