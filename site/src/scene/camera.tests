test "a thing twice as far off is half as large, and half as far below the horizon" {
  route = Route(1)
  camera = Camera(route, Eye { meter: 10.0, side: 0.0, height: 1.5 }, 1600.0, 1000.0)
  (near, far) = (camera.slice(20.0), camera.slice(30.0))
  expect (near.scale, near.y) == (95.0, 450.0 + 142.5)
  expect (far.scale, far.y) == (47.5, 450.0 + 71.25)
  expect 0.0 < near.haze < far.haze < 0.1
}
