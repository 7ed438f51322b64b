test "a stretch has twelve pairs of close poplars, three sparse or foggy ones, or none" {
  route = Route(4)
  for index, stretch in route.stretches {
    pairs = List.filled_by(60, meter => 60 * (index + 1) + meter).count(it => stand_at(route, it))
    expect pairs == match stretch.scenery {
      :close_poplars => 12
      :sparse_poplars | :fog => 3
      :fields | :walls => 0
    }
  }
}

test "every pair casts a shadow until shadows are turned off" {
  route = Route(4)
  meters = List.filled_by(1200, meter => meter - 100)
  expect meters.count(it => cast_shadow_at(route, it, true)) == 54
  expect meters.count(it => cast_shadow_at(route, it, false)) == 0
}

expect (shade(0), shade(20), shade(40)) == (120, 67, 0)
