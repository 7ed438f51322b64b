// Paints everything that a camera sees, from the back to the front.
import ./camera { Camera }
import ./ground
import ./shapes { Pen }
import ./sky

pub fn draw(pen: Pen, camera: Camera) {
  rows = ground.rows(camera)
  sky.draw(pen, camera)
  ground.draw(pen, camera, rows)
  ground.draw_haze(pen, camera, rows)
}
