// A robin flies in once the sun is up, and sits on the highest twig that's level enough.
import browser
import math { tau }
import ../rules/night { Night }
import ../rules/vector { Vector, xy }
import ./brush { Pen }

const feathers = "#6b4c3c"
const wing = "#4a3228"

// `arrival` runs from 0, when it's far off, to 1 when it has landed.
pub fn paint(pen: Pen, night: Night, arrival: F64, seconds: F64) {
  if arrival <= 0.0 { return }
  twig = perch(night) else return
  to_go = (1.0 - arrival).powi(2)
  at = twig + xy(700.0 * to_go, -170.0 * to_go + 26.0 * (to_go * 9.0).sin())
  pen.save()
  pen.global_alpha = min(arrival * 6.0, 1.0)
  pen.translate(at.x, at.y)
  pen.scale(1.25, 1.25)
  body(pen, max((seconds * 2.2).sin() - 0.85, 0.0) * 20.0)
  oval(
    pen,
    xy(4.0, -11.5),
    xy(7.0, 3.4),
    if arrival < 1.0 { (seconds * 30.0).sin() - 0.5 } else { 0.35 },
    wing,
  )
  pen.restore()
}

fn perch(night: Night) -> Vector? {
  pegs = night.course.boughs.flat_map(bough => bough.pegs[2..])
  peg = try pegs.filter(it => it.angle.sin().abs() > 0.92).min_by(it => it.at.y)
  peg.at - xy(0.0, peg.outer_radius())
}

// It faces left, with its feet at the origin.
fn body(pen: Pen, tail_flick: F64) {
  pen.begin_path()
  brush.add_line(pen, [xy(-1.5, 0.5), xy(-0.5, -5.0)])
  brush.add_line(pen, [xy(2.0, 0.5), xy(2.0, -5.0)])
  brush.add_line(pen, [xy(-9.0, -17.0), xy(-13.0, -16.8)])
  brush.stroke(pen, "#2c1c18", 1.1)
  pen.begin_path()
  brush.add_line(pen, [xy(6.0, -9.5), xy(16.0, -11.0 - tail_flick)])
  brush.stroke(pen, wing, 3.2)
  oval(pen, xy(0.5, -10.5), xy(9.0, 7.2), 0.3, feathers)
  oval(pen, xy(-4.5, -17.0), xy(5.4, 5.0), 0.0, feathers)
  oval(pen, xy(-0.5, -6.8), xy(5.6, 3.2), 0.25, "#f4e9dc")
  oval(pen, xy(-5.6, -13.0), xy(4.0, 6.4), -0.2, "#f2712c")
  brush.disc(pen, xy(-6.2, -18.0), 1.0, "#140c0a")
}

fn oval(pen: Pen, at: Vector, radii: Vector, tilt: F64, color: Str) {
  pen.begin_path()
  pen.ellipse(at.x, at.y, radii.x, radii.y, tilt, 0, tau)
  brush.fill(pen, color)
}
