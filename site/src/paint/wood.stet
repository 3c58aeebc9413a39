// Paints the wood that's standing, and its shadow.
import browser
import math { pi }
import ../rules/course { Bough, Course, Peg }
import ../rules/tree { ground_level }
import ../rules/vector { Vector, heading, mix, xy }
import ./brush { Pen, Rib, scatter }
import ./light { Light }

pub fn paint(pen: Pen, shape: Course, light: Light) {
  shadow(pen, shape, light)

  // The light catches one edge, which is the same shape again, a little to one side.
  pen.save()
  pen.translate(mix(1.0, -1.2, light.dawn), -0.8)
  add_tree(pen, shape)
  brush.fill(pen, light.css(:rim))
  pen.restore()
  add_tree(pen, shape)
  brush.fill(pen, light.css(:bark))
  drift(pen, light)
}

fn add_tree(pen: Pen, shape: Course) {
  pen.begin_path()
  for index, bough in shape.boughs {
    if not bough.is_standing() { continue }
    brush.add_ribbon(pen, bough.pegs.map(peg => Rib {
      at: peg.at,
      angle: peg.angle,
      radius: peg.radius + flare(peg),
    }))

    add_buds(pen, bough, index)
  }
}

// The trunk widens toward its roots.
pub fn flare(peg: Peg) -> F64 { peg.radius * 0.7 * ((peg.at.y - ground_level) / 20.0).exp() }

// Thin wood has buds, which are too small to get in a drop's way.
fn add_buds(pen: Pen, bough: Bough, index: Int) {
  for knot, peg in bough.pegs {
    if knot == 0 or peg.radius > 2.6 or scatter(index, knot) < 0.45 { continue }
    angle = peg.angle + (if knot % 2 == 0 { 0.8 } else { -0.8 })
    tip = peg.at + heading(angle) * (peg.radius + 4.0)
    brush.add_ribbon(pen, [
      Rib { at: peg.at, angle, radius: 0.9 },
      Rib { at: tip, angle, radius: 0.5 },
    ])
  }
}

// The shadow is the tree again, flattened and thrown away from the moon or the sun.
fn shadow(pen: Pen, shape: Course, light: Light) {
  pen.save()
  pen.translate(0, ground_level)
  pen.transform(1, 0, mix(0.55, -0.75, light.dawn), -0.13, 0, 0)
  pen.translate(0, -ground_level)
  add_tree(pen, shape)
  brush.fill(pen, light.css(:pine, opacity: 0.28))
  pen.restore()
}

// Snow has banked up round the foot of the trunk.
fn drift(pen: Pen, light: Light) {
  pen.begin_path()
  for (x, width, height) in [(-17.0, 17.0, 6.5), (2.0, 15.0, 5.0), (19.0, 15.0, 7.0)] {
    pen.move_to(tree.root.x + x + width, ground_level + 3.0)
    pen.ellipse(
      tree.root.x + x,
      ground_level + 3.0,
      width,
      height,
      0,
      0,
      pi,
      counterclockwise: true,
    )
  }

  brush.fill(pen, light.color(:snow).toward(light.color(:deep_snow), 0.12).css())
}
