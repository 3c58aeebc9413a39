// A small tree for tests, whose shape is simple enough to reason about, and ways to ice a tree.
import math { pi }
import random
import ./burden { Burden, Ice }
import ./course { Course }
import ./tree { Berry, Branch, Knot, Tree }
import ./vector { Vector, heading }

pub const limb = 1
pub const twig = 2

fn straight(start: Vector, angle: F64, links: Int) -> List<Knot> {
  List.filled_by(links + 1, i => Knot {
    at: start + heading(angle) * (F64(i) * 12.0),
    angle,
    radius: 2.0,
  })
}

// A post 360 high at x = 380. From its top, a limb 240 long slopes gently down to the right, and a
// twig 60 long rises from that. A berry hangs from the limb's knot 16, near x = 565.
pub fn signpost(limb_limit: Size = 200, slope: F64 = 0.27) -> Tree {
  post = straight(tree.root, 0.0, 30)
  arm = straight(post[30].at, pi / 2.0 + slope, 20)
  Tree {
    branches: [
      Branch { parent: none, fork: 0, rank: 0, knots: post, limit: 400 },
      Branch { parent: 0, fork: 30, rank: 1, knots: arm, limit: limb_limit },
      Branch { parent: limb, fork: 4, rank: 2, knots: straight(arm[4].at, 0.3, 5), limit: 200 },
    ],
    berries: [Berry { branch: limb, knot: 16 }],
  }
}

// The course once this ice has frozen, and the branches have come to rest.
pub fn iced(grown: Tree, ice: [Ice]) -> Course {
  var burden = Burden(grown.limbs()), course = Course(grown)
  for piece in ice {
    if burden.is_standing(piece.branch) { _ = burden.add(piece) }
  }

  course.refreeze(grown, burden)
  while not course.is_still { course.sway(grown, burden) }
  course
}

pub fn pile(branch: Size, knot: Int, drops: Size) -> List<Ice> {
  List.filled(drops, Ice { branch, seat: :bark(knot) })
}

// Heaps of ice at random knots, which are enough to grow long icicles and snap a few twigs.
pub fn heaps(grown: Tree, edit rng: random.Rng) -> List<Ice> {
  var ice = List<Ice>()
  for _ in 0..25 {
    branch = rng.below(grown.branches.size)
    ice += pile(branch, rng.below(grown.branches[branch].knots.size), 1 + rng.below(16))
  }

  ice
}
