test "the land has the slope that the bicycle feels" {
  route = Route(u16(each(0..4)))
  for meter in -10..1000 {
    rise = height(route, F64(meter) + 0.05) - height(route, F64(meter) - 0.05)
    expect (rise * 10_000.0 - F64(route.grade_at(meter * steps_per_meter))).abs() <= 1.0
  }
}

test "fog fills the measured part of its own stretches, and of no others" {
  route = Route(u16(each(0..4)))
  for index, stretch in route.stretches {
    for along in [15, 59] {
      thickness = mist(route, F64(60 + 60 * index + along))
      expect if stretch.scenery == :fog { thickness > 0.999 } else { thickness < 0.13 }
    }
  }
}
