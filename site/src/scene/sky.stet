// The sky and the far hills. They swing with the bends, and are too far off to show any speed.
import browser
import ./camera { Camera }
import ./color { Color, hex }
import ./curves { blend, ease, scatter }
import ./shapes { Pen, at }

pub fn draw(pen: Pen, camera: Camera) {
  veil = ease(camera.mist, 0.0, 0.75)
  wash = pen.create_linear_gradient(0, 0, 0, camera.horizon)
  wash.add_color_stop(0, hex(0x5f9fc9).toward(camera.air, veil).css())
  wash.add_color_stop(0.55, hex(0xb2d3dc).toward(camera.air, veil).css())
  wash.add_color_stop(0.95, camera.air.css())
  pen.fill_style = wash
  pen.fill_rect(0, 0, camera.width, camera.horizon + 2.0)

  ahead = at(camera.width / 2.0 - camera.heading * camera.focal_length, camera.horizon)
  shapes.faded(pen, 1.0 - veil, () => shapes.placed(pen, ahead, camera.focal_length, () => {
    draw_sun(pen)
    for cloud in -6..=6 { draw_cloud(pen, cloud) }
    draw_ridge(pen, hex(0xb9c8c9), 0.05, 1.0)
    draw_ridge(pen, hex(0xaabfae), 0.024, 4.0)
  }))
}

fn draw_sun(pen: Pen) {
  (x, y, reach) = (-0.68, 0.3, 0.36)
  light = hex(0xfff6d8)
  glow = pen.create_radial_gradient(x, y, 0, x, y, reach)
  for (offset, opacity) in [(0.08, 1.0), (0.1, 0.62), (0.4, 0.22), (1.0, 0.0)] {
    glow.add_color_stop(offset, light.css(opacity: opacity))
  }

  pen.fill_style = glow
  pen.fill_rect(x - reach, y - reach, 2.0 * reach, 2.0 * reach)
}

// A cloud is a row of puffs on a flat base. The lower ones are farther off, and so smaller.
fn draw_cloud(pen: Pen, cloud: Int) {
  x = 0.4 * (F64(cloud) + 0.7 * scatter(cloud, 1))
  y = blend(0.11, 0.42, scatter(cloud, 2))
  size = 0.11 * y
  pen.begin_path()
  shapes.add_oval(pen, at(x, y + 0.2 * size), 3.6 * size, 0.26 * size)
  for puff in -2..=2 {
    radius = size * (0.6 + 0.4 * scatter(cloud, puff + 5) - 0.17 * F64(puff.abs()))
    shapes.add_oval(pen, at(x + F64(puff) * size, y + 0.8 * radius), 1.35 * radius, 0.8 * radius)
  }

  pen.fill_style = hex(0xfffaf0).css(opacity: 0.72)
  pen.fill()
}

fn draw_ridge(pen: Pen, color: Color, height: F64, phase: F64) {
  skyline = List.filled_by(161, step => {
    x = F64(step - 80) / 25.0
    at(x, height * (1.0 + 0.55 * (3.1 * x + phase).sin() + 0.25 * (8.3 * x + 2.0 * phase).sin()))
  })

  shapes.polygon(pen, color.css(), skyline + [at(9.0, -0.01), at(-9.0, -0.01)])
}
