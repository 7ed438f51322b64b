// The view from the saddle. Nothing on the bicycle turns or sways, since that would give its speed
// away.
import browser
import ../rules/route { Route }
import ./camera { Camera, Eye }
import ./screen { Screen }
import ./shapes { Pen, at }
import ./trees
import ./world

const paint = "#c8492f"
const skin = "#d9a17b"
const rubber = "#33302e"

pub fn draw_road(screen: Screen, route: Route, meter: F64, wants_shadows: Bool) {
  claim if not wants_shadows { trees.draw_shadow never called }

  // The eye is at the rider's place and keeps its height, since a lower one would feign speed.
  claim before world.draw(_, shown, _) {
    identical(
      shown,
      Camera(route, Eye { meter, side: 0.0, height: 1.5 }, screen.width, screen.height),
    )
  }

  eye = Eye { meter, side: 0.0, height: 1.5 }
  world.draw(screen, Camera(route, eye, screen.width, screen.height), wants_shadows)
}

// The unit matches --bar in riding.css, which puts the speedometer on the stem.
pub fn draw_handlebar(screen: Screen, is_braking: Bool) {
  pen = screen.pen
  unit = min(0.01 * screen.height, 0.0125 * screen.width)
  shapes.placed(pen, at(screen.width / 2.0, screen.height), unit, () => {
    shapes.line(pen, rubber, 2.4, [at(0.0, 0.0), at(0.0, 20.5)])
    shapes.line(pen, paint, 4.0, [at(0.0, 0.0), at(0.0, 16.0)])
    for _ in 0..2 {
      draw_half_bar(pen, is_braking)
      draw_hand(pen, is_braking)
      pen.scale(-1, 1)
    }

    shapes.line(pen, "#868d91", 3.0, [at(0.0, -2.0), at(0.0, 10.0)])
    shapes.oval(pen, rubber, at(0.0, 11.0), 2.6, 2.2)
  })
}

fn draw_half_bar(pen: Pen, is_braking: Bool) {
  bar = [at(0.0, 11.0), at(8.0, 11.4), at(15.0, 13.0), at(20.0, 12.9), at(32.0, 10.0)]
  shapes.line(pen, "#8f979b", 2.2, bar)
  shapes.line(pen, "#e9edee", 0.7, bar.map(point => at(point.x, point.y + 0.4)))
  lever_tip = at(32.5, if is_braking { 13.0 } else { 15.6 })
  shapes.line(pen, "#555b5f", 1.0, [at(19.5, 13.5), at(21.0, 16.4), lever_tip])
  shapes.line(pen, "#6f4429", 3.3, [at(22.0, 12.4), at(33.5, 9.6)])
}

fn draw_hand(pen: Pen, is_braking: Bool) {
  reach = if is_braking { 3.0 } else { 1.4 }
  for finger in 0..4 {
    knuckle = at(24.6 + 1.9 * F64(finger), 12.6 - 0.5 * F64(finger))
    shapes.line(pen, "#cb916b", 2.0, [knuckle, at(knuckle.x + 0.2, knuckle.y + reach)])
  }

  shapes.line(pen, skin, 2.2, [at(26.0, 7.5), at(22.8, 9.2), at(21.6, 11.0)])
  shapes.oval(pen, skin, at(27.6, 9.4), 4.3, 3.9)
  shapes.line(pen, skin, 6.0, [at(28.2, 7.0), at(31.0, 0.0)])
  shapes.polygon(pen, paint, [at(25.8, 1.8), at(33.2, 4.4), at(36.5, -1.0), at(26.0, -1.0)])
}
