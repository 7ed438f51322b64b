test "every kind of scenery is met twice on the level and once on a hill" (seed: u16) {
  route = Route(seed)
  for kind in Scenery.all {
    visits = route.stretches.filter(it => it.scenery == kind)
    expect visits.size == 3 and visits.count(it => it.steepness == 0) == 2
  }
}

test "any kind of scenery can come first" {
  expect Set.of(List.filled_by(60, seed => Route(u16(seed)).stretches[0].scenery)).size == 5
}

test "the stretches run from 60 m to 960 m" {
  route = Route(1)
  expect route.stretch_at(60 * steps_per_meter - 1) is none
  expect route.stretch_at(60 * steps_per_meter) == route.stretches[0]
  expect route.stretch_at(960 * steps_per_meter - 1) == route.stretches[14]
  expect route.stretch_at(960 * steps_per_meter) is none
}

test "a level stretch never slopes, and a hill comes down as far as it goes up" (seed: u16) {
  route = Route(seed)
  for index, stretch in route.stretches {
    grades = List.filled_by(60, meter => route.grade_at(start_of(index) + meter * steps_per_meter))
    expect grades.sum() == 0 and grades[15] == stretch.steepness
    expect grades.all(grade => grade == 0) == stretch.is_level()
  }
}
