// Paints the glaze and the icicles on the wood, and the ice that has reached the ground.
import browser
import ../rules/course { Bough, Course, Peg }
import ../rules/night { Night }
import ../rules/tree { ground_level }
import ../rules/vector { Vector, mix, xy }
import ./brush { Pen, Rib, scatter }
import ./film
import ./light { Light }
import ./wood

// Most of the ice goes behind the wood, so that the bark still shows dark through it.
pub fn paint_behind(pen: Pen, night: Night, light: Light) {
  add_sleeves(pen, night.course)
  fill_as_ice(pen, light, mix(0.7, 0.9, light.dawn))
  pen.begin_path()
  for peg in icicles(night.course) {
    add_icicle(pen, peg.at + xy(0.0, peg.radius), peg.icicle_tip(), peg.icicle_radius())
  }

  fill_as_ice(pen, light, mix(0.72, 0.9, light.dawn))
}

pub fn paint_in_front(pen: Pen, night: Night, light: Light) {
  puddles(pen, night.ground, light)
  film.paint(pen, sleeves(night.course), light)

  pen.begin_path()
  for peg in icicles(night.course) {
    shoulder = peg.at + xy(-peg.icicle_radius() * 0.4, peg.outer_radius())
    brush.add_line(pen, [shoulder, peg.at.toward(peg.icicle_tip(), 0.8)])
  }

  brush.stroke(pen, light.css(:shine, opacity: 0.9), 1.0)
}

// A branch that has fallen has no ice left on it.
fn icicles(shape: Course) -> List<Peg> {
  shape.boughs.flat_map(bough => bough.pegs.filter(peg => peg.icicle > 0.0))
}

fn sleeves(shape: Course) -> List<List<Peg>> {
  shape.boughs.flat_map(bough => glazed_runs(bough.pegs))
}

fn add_sleeves(pen: Pen, shape: Course) {
  pen.begin_path()
  for run in sleeves(shape) {
    brush.add_ribbon(pen, run.map(peg => Rib {
      at: peg.at,
      angle: peg.angle,
      radius: peg.outer_radius() + wood.flare(peg),
    }))
  }
}

// The stretches of a branch that have ice on them, each with the bare peg that it tapers to.
fn glazed_runs(pegs: [Peg]) -> List<List<Peg>> {
  var runs = List<List<Peg>>(), run = List<Peg>()
  for index, peg in pegs {
    if pegs[max(index - 1, 0)..min(index + 2, pegs.size)].any(near => near.glaze > 0.0) {
      run.push(peg)
    } else if not run.is_empty() {
      runs.push(replace(edit run, []))
    }
  }

  if not run.is_empty() { runs.push(run) }
  runs
}

// An icicle has a shoulder where it meets the wood, and ripples on the way down.
pub fn add_icicle(pen: Pen, root: Vector, tip: Vector, radius: F64) {
  length = tip.y - root.y
  steps = max((length / 4.0).to_int_clamped(), 3)
  ribs = List.filled_by(steps + 1, step => {
    depth = F64(step) / F64(steps)
    width = match step {
      0 => 1.6
      else => (1.0 - depth).pow(0.9) * (if step % 2 == 0 { 1.1 } else { 0.95 })
    }

    Rib { at: root.toward(tip, depth), angle: 180.0.to_radians(), radius: radius * width + 0.15 }
  })

  brush.add_ribbon(pen, ribs)
}

// Ice is clear, with a bright edge and a faint halo.
pub fn fill_as_ice(pen: Pen, light: Light, opacity: F64) {
  brush.stroke(pen, light.css(:ice, opacity: 0.1), 6.0)
  brush.fill(pen, light.css(:ice, opacity: opacity))
  brush.stroke(pen, light.css(:shine, opacity: 0.55), 0.7)
}

const puddle_width = 14.0

// The drops on the ground run together into puddles, which widen as they fill.
fn puddles(pen: Pen, ground: [F64], light: Light) {
  var drops_at = Map<Int, Int>()
  for x in ground {
    drops_at.get_or_insert((x / puddle_width).round().to_int_clamped(), 0) += 1
  }

  pen.begin_path()
  for place, drops in drops_at {
    radius = 4.5 + 3.2 * F64(drops).ln()
    at = xy(F64(place) * puddle_width, ground_level + 1.0 + scatter(place, 7) * 5.0)
    pen.move_to(at.x + radius, at.y)
    pen.ellipse(at.x, at.y, radius, radius * 0.3, 0, 0, 360.0.to_radians())
  }

  fill_as_ice(pen, light, 0.8)
}
