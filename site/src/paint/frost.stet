// Paints the hoarfrost that spreads over a glazed tree as the sun rises. It's only a look. It's a
// warm white, and keeps off the glaze, so that the player's own blue ice stands out.
import browser
import math { tau }
import ../rules/course { Course, Peg }
import ../rules/tree
import ../rules/vector { Vector, heading, mix }
import ./brush { Pen, scatter }
import ./light { Light }
import ./wood

// The frost spreads out from the root, and its front is this deep.
const front_depth = 170.0
const needles_a_link = 5

// Frost keeps off glaze that's thicker than this.
const thin_glaze = 1.0

// A link of the wood. `growth` runs from 0 while it's bare to 1 in full frost.
type Patch { from: Peg, to: Peg, growth: F64, seed: Int }

pub fn paint(pen: Pen, shape: Course, light: Light, seconds: F64) {
  frosted = patches(shape, light.dawn)

  // A crust covers thin wood, and lines the edges of thick wood.
  pen.begin_path()
  for patch in frosted {
    for side in [-1.0, 1.0] {
      brush.add_line(pen, [patch.on_edge(0.0, side), patch.on_edge(patch.growth, side)])
    }
  }

  brush.stroke(pen, "rgb(255 244 236 / 0.85)", 2.2)
  pen.begin_path()
  for patch in frosted { add_needles(pen, patch) }
  brush.stroke(pen, "rgb(255 250 244 / 0.9)", 0.9)
  pen.begin_path()
  for patch in frosted { add_sparkle(pen, patch, seconds) }
  brush.fill(pen, "white")
}

fn patches(shape: Course, dawn: F64) -> List<Patch> {
  reach = shape.boughs.flat_map(bough => bough.pegs.map(peg => peg.at.distance_to(tree.root))).max()
    else 0.0
  front = dawn * (reach + front_depth)
  var found = List<Patch>()
  for index, bough in shape.boughs {
    for knot in 1..bough.pegs.size {
      (from, to) = (bough.pegs[knot - 1], bough.pegs[knot])
      growth = min((front - to.at.distance_to(tree.root)) / front_depth, 1.0)
      if growth > 0.0 and min(from.glaze, to.glaze) <= thin_glaze {
        found.push(Patch { from, to, growth, seed: index * 101 + knot })
      }
    }
  }

  found
}

// `share` is how far along the link, and `side` is from -1 to 1 across the wood.
fn Patch.on_edge(self, share: F64, side: F64) -> Vector {
  radius = mix(@from.radius + wood.flare(@from), @to.radius + wood.flare(@to), share)
  across = heading(mix(@from.angle, @to.angle, share)).turned_right()
  @from.at.toward(@to.at, share) + across * radius * side
}

// Needles stand out from both edges, and lean toward the tip. They're longest on thin wood.
fn add_needles(pen: Pen, patch: Patch) {
  longest = patch.growth * (3.0 + 6.0 / max(patch.from.radius, 1.0))
  for index in 0..needles_a_link {
    for side in [-1.0, 1.0] {
      luck = scatter(patch.seed, index * 2 + (if side < 0.0 { 20 } else { 21 }))
      root = patch.on_edge((F64(index) + luck) / F64(needles_a_link), side)
      angle = patch.from.angle + side * mix(0.6, 1.4, (luck * 7.0).floor_mod(1.0))
      brush.add_line(pen, [root, root + heading(angle) * longest * mix(0.35, 1.0, luck)])
    }
  }
}

fn add_sparkle(pen: Pen, patch: Patch, seconds: F64) {
  pulse = (seconds * mix(1.0, 2.2, scatter(patch.seed, 13)) + scatter(patch.seed, 14) * tau).sin()
  if pulse <= 0.85 { return }
  at = patch.on_edge(0.5, mix(-3.0, 3.0, scatter(patch.seed, 15)) / patch.from.radius.sqrt())
  brush.add_glint(pen, at, (pulse - 0.85) / 0.15 * patch.growth * 7.0)
}
