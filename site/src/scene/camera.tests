test "a thing twice as far off is half as large, and half as far below the horizon" {
  route = Route(1)
  camera = Camera(route, Eye { meter: 10.0, side: 0.0, height: 1.5 }, 1600.0, 1000.0)
  (near, far) = (camera.slice(20.0), camera.slice(30.0))
  expect (near.scale, near.y) == (95.0, 450.0 + 142.5)
  expect (far.scale, far.y) == (47.5, 450.0 + 71.25)
  expect 0.0 < near.haze < far.haze < 0.1
}

test "every level stretch has that same perspective, whatever its scenery" (seed: u16) {
  route = Route(seed)
  for index, stretch in route.stretches {
    if not stretch.is_level() { continue }
    meter = F64(60 * index + 80)
    for (width, height, scale) in [(1600.0, 1000.0, 95.0), (500.0, 1000.0, 57.0)] {
      ahead =
        Camera(route, Eye { meter, side: 0.0, height: 1.5 }, width, height).slice(meter + 10.0)
      expect ahead.scale.is_near(scale, 1e-9) and ahead.y.is_near(450.0 + 1.5 * scale, 1e-9)
    }
  }
}

test "a hill is drawn twice as tall as it rides" {
  // Road 7 dips by 0.9 m at 150 m, which is 50 m off, where a meter is 19 pixels.
  camera = Camera(Route(7), Eye { meter: 100.0, side: 0.0, height: 1.5 }, 1600.0, 1000.0)
  expect camera.slice(150.0).y.is_near(450.0 + (1.5 + 1.8) * 19.0, 1e-9)
}
