// Shapes that several painters use. Those named `add_…` only add to the pen's path, so that many
// can be filled at once.
import browser
import math { tau }
import ../rules/vector { Vector, heading, xy }
import ./light { Color }

pub type Pen = CanvasRenderingContext2D

// A number from 0 to 1 that looks random, and is the same in every frame.
pub fn scatter(index: Int, salt: Int) -> F64 {
  ((F64(index) * 12.9898 + F64(salt) * 78.233).sin() * 43758.5453).floor_mod(1.0)
}

pub fn add_disc(pen: Pen, at: Vector, radius: F64) {
  pen.move_to(at.x + radius, at.y)
  pen.arc(at.x, at.y, radius, 0, tau)
}

pub fn add_line(pen: Pen, points: [Vector]) {
  for index, point in points {
    if index == 0 { pen.move_to(point.x, point.y) } else { pen.line_to(point.x, point.y) }
  }
}

// A point along a ribbon, with the way that it's heading and half of its width there.
pub data Rib { at: Vector, angle: F64, radius: F64 }

// A band of varying width, such as a branch.
pub fn add_ribbon(pen: Pen, ribs: [Rib]) {
  left = ribs.map(rib => rib.at - heading(rib.angle).turned_right() * rib.radius)
  right = ribs.map(rib => rib.at + heading(rib.angle).turned_right() * rib.radius)
  tip = ribs.last() else return

  // The outline goes back to its start by a line, since `close_path` is slow on a long path.
  add_line(pen, left + [tip.at + heading(tip.angle) * tip.radius] + right.reversed() + [left[0]])
}

// A star with four points.
pub fn add_glint(pen: Pen, at: Vector, size: F64) {
  pen.move_to(at.x, at.y - size)
  for point in [xy(size, 0.0), xy(0.0, size), xy(-size, 0.0), xy(0.0, -size)] {
    pen.quadratic_curve_to(at.x, at.y, at.x + point.x, at.y + point.y)
  }
}

pub fn fill(pen: Pen, color: Str) {
  pen.fill_style = color
  pen.fill()
}

pub fn stroke(pen: Pen, color: Str, width: F64) {
  pen.stroke_style = color
  pen.line_width = width
  pen.line_cap = :round
  pen.line_join = :round
  pen.stroke()
}

pub fn disc(pen: Pen, at: Vector, radius: F64, color: Str) {
  pen.begin_path()
  add_disc(pen, at, radius)
  fill(pen, color)
}

// A soft pool of light.
pub fn glow(pen: Pen, at: Vector, radius: F64, color: Color, strength: F64) {
  if strength <= 0.0 { return }
  pool = pen.create_radial_gradient(at.x, at.y, 0, at.x, at.y, radius)
  for share in [0.0, 0.15, 0.3, 0.5, 0.75, 1.0] {
    pool.add_color_stop(share, color.css(opacity: strength * (1.0 - share).pow(2.5)))
  }

  pen.fill_style = pool
  pen.fill_rect(at.x - radius, at.y - radius, radius * 2.0, radius * 2.0)
}
