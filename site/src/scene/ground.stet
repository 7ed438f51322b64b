// The fields, the verges and the road.
import browser
import ./camera { Camera, Slice }
import ./color { Color, hex }
import ./curves { scatter, whole }
import ./land
import ./shapes { Pen, Point, at }

pub const road_edge = 2.2
pub const sight_meters = 230

const verge_edge = 3.6
const field_meters = 30
const wheat = hex(0xe0b650)
const crops = [hex(0x8fae52), hex(0xa9b957), hex(0x7ba252), hex(0xc6bd5e), hex(0x98b45c)]

// `crest` is the highest that the ground has come on the canvas, up to and including this slice.
// Whatever is lower than that is hidden behind a hill.
pub data Row { slice: Slice, crest: F64 }

// A row for each meter that's in sight, from near to far, and one more at the horizon.
pub fn rows(camera: Camera) -> List<Row> {
  var found = List<Row>(), crest = F64.infinity()
  for step in 0..=sight_meters {
    slice =
      camera.slice(camera.meter.floor() + if step < sight_meters { F64(step) } else { 9000.0 })
    crest = min(crest, slice.y)
    found.push(Row { slice, crest })
  }

  found
}

pub fn draw(pen: Pen, camera: Camera, rows: [Row]) {
  shapes.block(pen, crops[0].css(), at(0.0, camera.horizon), camera.width, camera.height)
  var first = 0
  for last in 1..rows.size - 1 {
    if whole(rows[last].slice.meter) % field_meters == 0 or last == rows.size - 2 {
      draw_fields(pen, camera, rows[first..last + 1])
      first = last
    }
  }

  draw_strip(pen, rows, hex(0x7c9c48), -verge_edge, verge_edge)
  draw_strip(pen, rows, hex(0xd5c59c), -road_edge - 0.22, road_edge + 0.22)
  draw_strip(pen, rows, hex(0xb3a796), -road_edge, road_edge)
  for side in [-1.0, 1.0] {
    draw_strip(pen, rows, hex(0xb9ad9b), 0.6 * side, 1.45 * side)
  }
}

fn draw_fields(pen: Pen, camera: Camera, rows: [Row]) {
  meter = rows[0].slice.meter
  plot = whole(meter).floor_div(field_meters) + camera.route.seed
  is_wheat = land.scenery_at(camera.route, meter) == some(:fields)
  for hand, side in [-1.0, 1.0] {
    near_crop = if is_wheat { wheat } else { crop(plot, hand) }
    draw_strip(pen, rows, near_crop, verge_edge * side, 70.0 * side)
    draw_strip(pen, rows, crop(plot, hand + 2), 70.0 * side, 900.0 * side)
    if is_wheat { draw_furrows(pen, rows, side) }
  }
}

fn crop(plot: Int, column: Int) -> Color { crops[whole(99.0 * scatter(plot, column)) % crops.size] }

// Furrows run along the road, so they show its depth and give no hint of speed.
fn draw_furrows(pen: Pen, rows: [Row], side: F64) {
  for from in [4.6, 6.2, 8.2, 11.0, 15.0, 21.0, 31.0] {
    draw_strip(pen, rows, hex(0xd2a443), from * side, 1.07 * from * side)
  }
}

fn draw_strip(pen: Pen, rows: [Row], color: Color, left: F64, right: F64) {
  pen.begin_path()
  for row in rows { pen.line_to(row.slice.point(left).x, row.crest) }
  for row in reverse rows { pen.line_to(row.slice.point(right).x, row.crest) }
  pen.fill_style = color.css()
  pen.fill()
}

// The highest row of pixels that has any ground in it.
pub fn skyline(camera: Camera, rows: [Row]) -> F64 {
  min(camera.horizon, rows[rows.size - 1].crest).floor()
}

// Veils the ground in one wash, which is as thick at each height as the air is to that row.
pub fn draw_haze(pen: Pen, camera: Camera, rows: [Row]) {
  (top, bottom) = (skyline(camera, rows), rows[0].crest)
  wash = pen.create_linear_gradient(0, top, 0, bottom)
  for index, row in rows {
    if index < 30 or index % 10 == 0 {
      offset = ((row.crest - top) / (bottom - top)).clamp(0.0, 1.0)
      wash.add_color_stop(offset, camera.air.css(opacity: min(row.slice.haze, 0.45 + camera.mist)))
    }
  }

  pen.fill_style = wash
  pen.fill_rect(0, top, camera.width, camera.height - top)
}
