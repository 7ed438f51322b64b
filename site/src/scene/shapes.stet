// Short ways to put simple shapes on a canvas.
import browser
import math { tau }

pub type Pen = CanvasRenderingContext2D

pub data Point { x: F64, y: F64 }

pub fn at(x: F64, y: F64) -> Point { Point { x, y } }

fn follow(pen: Pen, points: [Point]) {
  pen.begin_path()
  for point in points { pen.line_to(point.x, point.y) }
}

pub fn polygon(pen: Pen, color: Str, corners: [Point]) {
  follow(pen, corners)
  pen.fill_style = color
  pen.fill()
}

pub fn line(pen: Pen, color: Str, width: F64, points: [Point]) {
  follow(pen, points)
  pen.stroke_style = color
  pen.line_width = width
  pen.line_cap = :round
  pen.line_join = :round
  pen.stroke()
}

pub fn oval(pen: Pen, color: Str, center: Point, radius_x: F64, radius_y: F64) {
  pen.fill_style = color
  fill_oval(pen, center, radius_x, radius_y)
}

// This uses the color that the pen already has.
pub fn fill_oval(pen: Pen, center: Point, radius_x: F64, radius_y: F64) {
  pen.begin_path()
  pen.ellipse(center.x, center.y, radius_x, radius_y, 0, 0, tau)
  pen.fill()
}

// Adds to the current path, so that many ovals can be filled as one shape.
pub fn add_oval(pen: Pen, center: Point, radius_x: F64, radius_y: F64) {
  pen.move_to(center.x + radius_x, center.y)
  pen.ellipse(center.x, center.y, radius_x, radius_y, 0, 0, tau)
}

pub fn block(pen: Pen, color: Str, corner: Point, width: F64, height: F64) {
  pen.fill_style = color
  pen.fill_rect(corner.x, corner.y, width, height)
}

// Lets `draw` work in units of `scale` pixels from `origin`, with y pointing up.
pub fn placed(pen: Pen, origin: Point, scale: F64, draw: fn()) {
  pen.save()
  pen.transform(scale, 0, 0, -scale, origin.x, origin.y)
  draw()
  pen.restore()
}

pub fn clipped(pen: Pen, corner: Point, width: F64, height: F64, draw: fn()) {
  pen.save()
  pen.begin_path()
  pen.rect(corner.x, corner.y, width, height)
  pen.clip()
  draw()
  pen.restore()
}

pub fn faded(pen: Pen, opacity: F64, draw: fn()) {
  if opacity <= 0.0 { return }
  before = pen.global_alpha
  pen.global_alpha = before * opacity
  draw()
  pen.global_alpha = before
}
