import test_tabs { BrowserTab, TestColor, css, wait }
import ../page_steps { open_page }
import ../ride_steps { start_riding }
import ../rules/ride { Ride }
import ../rules/route { Route, start_of }
import ../rules/scenery { Scenery }
import ../rules/units { steps_per_meter }
import ./camera { Eye }
import ./color { hex }

with test_tabs

type Roadside = stone | wheat | grass

// `trunks` counts those that are from 5 to 25 m ahead.
data Sight { left: Roadside, right: Roadside, trunks: Int = 0, is_sky_blue: Bool = true }

table sight_of(scenery: Scenery) -> Sight {
  :fields         => Sight { left: :wheat, right: :wheat }
  :walls          => Sight { left: :stone, right: :stone }
  :close_poplars  => Sight { left: :grass, right: :grass, trunks: 8 }
  :sparse_poplars => Sight { left: :grass, right: :grass, trunks: 2 }
  :fog            => Sight { left: :grass, right: :grass, trunks: 2, is_sky_blue: false }
}

fn pixel(tab: BrowserTab, x: F64, y: F64) -> TestColor { tab.color_at(css("canvas"), x, y) }

// A trunk has the color of a stone, but is too narrow to cover all the columns.
fn roadside(tab: BrowserTab, columns: [F64]) -> Roadside {
  var colors = List<TestColor>()
  for x in columns { colors.push(pixel(tab, x, 290.0)) }
  if colors.all(it => it.r > it.g > it.b > it.r - 80) { return :stone }
  if colors.all(it => it.r > it.b + 120) { :wheat } else { :grass }
}

// A trunk is only found if it's painted within about 10 cm of where this camera would put it.
fn count_trunks(tab: BrowserTab, camera: Camera) -> Int {
  var trunks = 0
  for place in 1..=4 {
    slice = camera.slice(5.0 * ((camera.meter / 5.0).ceil() + F64(place)))
    bark = hex(0x6b5b48).toward(slice.air, slice.haze)
    for side in [-3.64, 3.76] {
      point = slice.point(side, up: 1.0)
      seen = pixel(tab, point.x, point.y)
      if F64(seen.r).is_near(bark.red, 3.0) and F64(seen.g).is_near(bark.green, 3.0) { trunks += 1 }
    }
  }

  trunks
}

fn look_around(tab: BrowserTab, camera: Camera) -> Sight {
  sky = pixel(tab, 500.0, 2.0)
  Sight {
    left: roadside(tab, [10.0, 80.0, 150.0]),
    right: roadside(tab, [990.0, 920.0, 850.0]),
    trunks: count_trunks(tab, camera),
    is_sky_blue: sky.b > sky.r + 50,
  }
}

test "each stretch of a ride is painted as the scenery that the review then names" {
  set_time_limit(4m)
  tab = open_page(address: "/?road=7")
  start_riding(tab)
  tab.key_down("w")

  // A copy of the ride says where the rider is.
  route = Route(7)
  var ride = Ride(route, :steady), time = 0s
  for index, stretch in route.stretches {
    measured_from = start_of(index) + 15 * steps_per_meter
    tab.resize(100, 100)
    while ride.bicycle().distance < measured_from {
      time += 500ms
      ride.continue_to(time, :pedaling)
      if ride.bicycle().distance >= measured_from { tab.resize(1000, 500) }
      wait(500ms)
    }

    eye = Eye { meter: meters(ride.bicycle().distance), side: 0.0, height: 1.5 }
    expect (index, look_around(tab, Camera(route, eye, 1000.0, 500.0)))
      == (index, sight_of(stretch.scenery))
  }

  wait(4s)
  names = tab.texts(css(".stretches .sr-only")).map(it => it.replace(", on a hill", ""))
  expect names == route.stretches.map(it => "{it.scenery.label}")
}
