// Paints a branch that has snapped, as it swings, falls, and lies in the snow.
import browser
import math { pi }
import ../rules/burden
import ../rules/course { Bough, fall_seconds }
import ../rules/night { Night }
import ../rules/tree { ground_level }
import ../rules/vector { Vector, xy }
import ./berries
import ./brush { Pen, Rib }
import ./light { Light }

// How a falling branch has turned about its base, and how far it has dropped.
type Tumble { base: Vector, turn: F64, drop: F64 }

fn Tumble.new(bough: Bough) -> Tumble {
  progress = (bough.fallen_for else 0.0) / fall_seconds
  base = bough.pegs[0].at
  reach = bough.pegs[bough.pegs.size - 1].at - base
  lean = reach.x.atan2(-reach.y)
  lying_flat = (pi / 2.0 + 0.08).copysign(lean)
  fallen = min(progress * progress * 1.5, 1.0)
  Tumble { base, turn: (lying_flat - lean) * fallen, drop: (ground_level - base.y) * fallen }
}

// What would go through the ground is squashed, so that it seems to lie across the snow.
fn Tumble.move(self, point: Vector) -> Vector {
  arm = point - @base
  at = @base + arm * @turn.cos() + arm.turned_right() * @turn.sin() + xy(0.0, @drop)
  xy(at.x, min(at.y, ground_level + (at.y - ground_level) * 0.2))
}

pub fn paint(pen: Pen, night: Night, light: Light) {
  for index, bough in night.course.boughs {
    tumble = tumble_of(night, index) else continue
    pen.begin_path()
    brush.add_ribbon(pen, bough.pegs.map(peg => Rib {
      at: tumble.move(peg.at),
      angle: peg.angle + tumble.turn,
      radius: peg.radius,
    }))

    brush.fill(pen, light.css(:bark))
  }

  for index, berry in night.tree.berries {
    if not night.burden.is_standing(berry.branch) { berries.fruit(pen, berry_place(night, index)) }
  }

  for branch in night.burden.snapped {
    parent = night.tree.branches[branch].parent else continue
    if not night.burden.is_standing(parent) { continue }
    scar = night.course.peg(parent, night.tree.branches[branch].fork)
    brush.disc(pen, scar.at, night.course.peg(branch, 0).radius + 0.5, "#f0c995")
  }
}

// Where a berry is seen, whether it's on the tree or has fallen with its branch.
pub fn berry_place(night: Night, berry: Int) -> Vector {
  center = night.course.berry_center(night.tree, berry)
  tumble_of(night, night.tree.berries[berry].branch)?.move(center) else center
}

// A twig falls with the first branch that snapped under it.
fn tumble_of(night: Night, twig: Size) -> Tumble? {
  broken = try night.burden.snapped.first_where(it => burden.carries(night.burden.limbs, it, twig))
  Tumble(night.course.boughs[broken])
}
