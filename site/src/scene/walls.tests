import test_tabs { css }
import ../page_steps { stand_at }
import ../rules/route { Route }
import ./camera { Eye }

test "each sprig of the nearest ivy is painted from side to side" with test_tabs {
  set_time_limit(2m)
  tab = stand_at(429.0)
  route = Route(7)
  camera = Camera(route, Eye { meter: 429.0, side: 0.0, height: 1.5 }, 1200.0, 600.0)
  for side in [-1.0, 1.0] {
    sprigs =
      List.filled_by(16, i => camera.slice(433.0 + F64(i))).flat_map(it => ivy(camera, it, side))
    expect not sprigs.is_empty()
    for sprig in sprigs {
      for across in [-0.5, 0.0, 0.5] {
        color =
          tab.color_at(css("canvas"), sprig.center.x + across * sprig.radius_x, sprig.center.y)
        expect color.g > color.r and color.g > color.b
      }
    }
  }
}
