import test_tabs { css }
import ../page_steps { stand_at }
import ../rules/route { Route }
import ./camera { Eye }
import ./curves { whole }

test "each sprig of the nearest ivy is painted from side to side" with test_tabs {
  set_time_limit(2m)
  tab = stand_at(429.0)
  route = Route(7)
  camera = Camera(route, Eye { meter: 429.0, side: 0.0, height: 1.5 }, 1200.0, 600.0)
  for side in [-1.0, 1.0] {
    sprigs =
      List.filled_by(16, i => camera.slice(433.0 + F64(i))).flat_map(it => ivy(camera, it, side))
    expect not sprigs.is_empty()
    for sprig in sprigs {
      for across in [-0.5, 0.0, 0.5] {
        color =
          tab.color_at(css("canvas"), sprig.center.x + across * sprig.radius_x, sprig.center.y)
        expect color.g > color.r and color.g > color.b
      }
    }
  }
}

// How close to the middle of the road a meter of wall comes on the canvas, with its set-back
// stones.
fn reach(camera: Camera, meter: F64, side: F64) -> F64 {
  ends = [Panel.meter_from(camera, camera.slice(meter), 0.0).far, camera.slice(meter + 1.5)]
  ends.map(it => side * it.point(wall_line * side).x).min() else panic("there are two ends")
}

test "no ivy is where a nearer piece of wall will be painted" (seed: u16, along: u8, shift: i8) {
  route = Route(seed)
  (width, height) = each((1920.0, 1080.0), (175.0, 208.0))
  for index, stretch in route.stretches {
    if stretch.scenery != :walls { continue }

    // The eye is anywhere from 20 m before the walls, and as far aside as the replay takes it.
    meter = F64(60 * index + 40) + 0.3 * F64(along)
    camera = Camera(route, Eye { meter, side: 0.003 * F64(shift), height: 1.5 }, width, height)
    pieces = List.filled_by(45, i => F64(whole(meter) + i)).filter(it => is_walled(camera, it))
    for side in [-1.0, 1.0] {
      var limit = F64.infinity()
      for piece in pieces {
        for sprig in ivy(camera, camera.slice(piece), side) {
          expect side * sprig.center.x + sprig.radius_x <= limit + 1e-6
        }

        limit = min(limit, reach(camera, piece, side))
      }
    }
  }
}
