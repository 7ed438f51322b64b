// The small things close to the wheels, which are the same in every kind of scenery.
import ./camera { Camera, Slice }
import ./color { hex }
import ./curves { blend, scatter, whole }
import ./ground { road_edge }
import ./shapes { Pen, at }

const petals = [hex(0xdb4a32), hex(0xfbf4e0), hex(0xdb4a32), hex(0x7d95d8)]

const blades = [
  at(-0.1, 0.0), at(-0.17, 0.2), at(-0.04, 0.06), at(-0.03, 0.3),
  at(0.03, 0.07), at(0.15, 0.23), at(0.09, 0.0),
]

pub fn draw_meter(pen: Pen, camera: Camera, slice: Slice, side: F64) {
  shapes.faded(pen, slice.detail(28.0, 16.0), () => {
    for half in reverse 0..2 {
      place = 2 * slice.place(side) + half
      spot = camera.slice(slice.meter + (F64(half) + scatter(place, 0)) / 2.0)
      draw_pebble(pen, spot, side, place)
      draw_tuft(pen, spot, side, place)
    }
  })
}

fn draw_pebble(pen: Pen, slice: Slice, side: F64, place: Int) {
  color = hex(if scatter(place, 1) < 0.5 { 0xa79b8a } else { 0xc6bba9 })
  radius = slice.scale * blend(0.015, 0.04, scatter(place, 2))
  center = slice.point(road_edge * side * scatter(place, 3))
  shapes.oval(pen, slice.tint(color), center, radius, 0.45 * radius)
}

fn draw_tuft(pen: Pen, slice: Slice, side: F64, place: Int) {
  foot = slice.point(side * (road_edge + blend(0.22, 0.5, scatter(place, 4))))
  green = slice.tint(hex(0x587f3a).toward(hex(0xa3b955), scatter(place, 5)))
  shapes.placed(pen, foot, slice.scale * blend(0.5, 1.0, scatter(place, 6)), () => {
    shapes.polygon(pen, green, blades)
    if petals.get(whole(12.0 * scatter(place, 7))) is some(petal) {
      shapes.block(pen, green, at(0.04, 0.0), 0.014, 0.42)
      shapes.oval(pen, slice.tint(petal), at(0.047, 0.43), 0.055, 0.042)
    }
  })
}
