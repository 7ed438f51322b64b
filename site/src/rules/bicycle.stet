// How the bicycle moves. Only the rider and the slope have any say in it.
import ./route { Grade, Route, stretch_count }
import ./units { Speed, fastest, slowest }

// `push` is what one tick adds to the speed on the level. Drag is the same at every speed, so no
// rhythm of pedaling pulls the bicycle back to a pace. Only the rider's eyes can do that.
pub table Effort | push: Int {
  pedaling       | 30
  coasting       | -20
  braking        | -90
}

// The bicycle at one tick, with what the rider has just been doing.
pub data Bicycle { distance: Int, speed: Speed, effort: Effort = :coasting }

pub fn Bicycle.next(self, route: Route, effort: Effort) -> Bicycle {
  claim result.distance == @distance + result.speed and result.effort == effort

  speed = (@speed + effort.push - gravity(route.grade_at(@distance))).clamp(slowest, fastest)
  Bicycle { distance: @distance + speed, speed, effort }
}

// On a slope of one in a thousand, gravity takes 0.7 meters an hour in each tick.
fn gravity(grade: Grade) -> Int { grade * 7 / 10 }

// On two routes with the same hills the bicycle does just the same, whatever stands beside them.
pub proof fn scenery_never_changes_speed(bicycle: Bicycle, effort: Effort, a: Route, b: Route) {
  require a.has_same_hills(b)
  claim bicycle.next(a, effort) == bicycle.next(b, effort)
}

// On a level stretch, every change of speed is the rider's own doing.
pub proof fn only_effort_counts_on_the_level(bicycle: Bicycle, effort: Effort, route: Route) {
  require route.stretch_at(bicycle.distance) is some(stretch) and stretch.steepness == 0
  claim bicycle.next(route, effort).speed == min(max(bicycle.speed + effort.push, slowest), fastest)
}
