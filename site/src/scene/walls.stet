// Stone walls, which are drawn a meter at a time from the far end.
import ./camera { Camera, Slice }
import ./color { Color, hex }
import ./curves { blend, scatter }
import ./land
import ./panel { Panel }
import ./shapes { Pen, Point, at }

const wall_line = 2.75
const courses = 6
const course_height = 0.35
const wall_height = F64(courses) * course_height + 0.12

// The wall on the left has its back to the sun.
fn stone(side: F64) -> Color {
  hex(if side < 0.0 { 0xa39584 } else { 0xdcc59b })
}

pub fn draw_meter(pen: Pen, camera: Camera, near: Slice, side: F64) {
  proved require land.scenery_at(camera.route, near.meter) == some(:walls)

  panel = Panel.meter_from(camera, near, wall_line * side)
  panel.fill(pen, stone(side).toward(hex(0x5c5044), 0.24), 0.0, wall_height)
  panel.fill(pen, stone(side).toward(hex(0xb5694a), 0.75), wall_height - 0.12, wall_height)
  shapes.faded(pen, near.detail(30.0, 16.0), () => {
    for course in 0..courses { draw_stone(pen, camera, near, side, course) }
  })

  shapes.faded(pen, near.detail(45.0, 30.0), () => {
    for sprig in ivy(camera, near, side) {
      shapes.oval(pen, near.tint(sprig.green), sprig.center, sprig.radius_x, sprig.radius_y)
    }
  })

  if not is_walled(camera, near.meter - 1.0) { draw_pier(pen, near, side) }
}

fn is_walled(camera: Camera, meter: F64) -> Bool {
  land.scenery_at(camera.route, meter) == some(:walls)
}

// Every other course is set back, and reaches into the meter beyond if the wall goes on.
fn draw_stone(pen: Pen, camera: Camera, slice: Slice, side: F64, course: Int) {
  start = slice.meter + 0.5 * F64(course % 2)
  end = 1.0 + if is_walled(camera, slice.meter + 1.0) { start } else { slice.meter }
  panel = Panel {
    near: camera.slice(start + 0.06),
    far: camera.slice(end),
    offset: wall_line * side,
  }

  color = stone(side).toward(hex(0x8a7560), 0.26 * scatter(slice.place(side), course + 10))
  low = F64(course) * course_height
  panel.fill(pen, color, low + 0.02, low + course_height - 0.02)
}

fn draw_pier(pen: Pen, slice: Slice, side: F64) {
  shapes.placed(pen, slice.point((wall_line + 0.25) * side), slice.scale, () => {
    shapes.block(pen, slice.tint(hex(0xc4b08e)), at(-0.32, 0.0), 0.64, 2.45)
    shapes.oval(pen, slice.tint(hex(0xd8c7a4)), at(0.0, 2.72), 0.19, 0.19)
    shapes.block(pen, slice.tint(hex(0xb5765a)), at(-0.4, 2.42), 0.8, 0.13)
  })
}

// An oval of ivy, in the canvas's pixels.
data Sprig { center: Point, radius_x: F64, radius_y: F64, green: Color }

// The ivy that's painted with the meter of wall from `near`, if there's any. It hangs on the meter
// beyond, against the wall's face, where the nearer pieces that are still to come can't reach it.
fn ivy(camera: Camera, near: Slice, side: F64) -> List<Sprig> {
  plant = near.place(side)
  if scatter(plant, 3) >= 0.14 or not is_walled(camera, near.meter + 1.0) { return [] }
  length = blend(0.6, 1.1, scatter(plant, 20))
  List.filled_by(14, sprig => {
    drop = (F64(sprig) / 13.0).powi(2)
    spread = 1.1 - drop
    slice = camera.slice(near.meter + 1.4 + 0.7 * spread * (scatter(plant, sprig + 40) - 0.5))
    radius = 0.15 - 0.07 * drop
    standoff = radius + 0.12 * spread * scatter(plant, sprig + 21)
    Sprig {
      center: slice.point((wall_line - standoff) * side, up: wall_height + 0.07 - length * drop),
      radius_x: radius * slice.scale,
      radius_y: (0.14 - 0.03 * drop) * slice.scale,
      green: hex(0x3c6a3e).toward(hex(0x7fa24a), scatter(plant, sprig + 60)),
    }
  })
}
