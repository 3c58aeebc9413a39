// A small tree for tests, whose shape is simple enough to reason about.
import math { pi }
import ./tree { Berry, Branch, Knot, Tree }
import ./vector { Vector, heading }

pub const limb = 1
pub const twig = 2

fn straight(start: Vector, angle: F64, links: Int) -> List<Knot> {
  List.filled_by(links + 1, i => Knot {
    at: start + heading(angle) * (F64(i) * 12.0),
    angle,
    radius: 2.0,
  })
}

// A post 360 high at x = 380. From its top, a limb 240 long slopes gently down to the right, and a
// twig 60 long rises from that. A berry hangs from the limb's knot 16, near x = 565.
pub fn signpost(limb_limit: Size = 200) -> Tree {
  post = straight(tree.root, 0.0, 30)
  arm = straight(post[30].at, pi / 2.0 + 0.27, 20)
  Tree {
    branches: [
      Branch { parent: none, fork: 0, rank: 0, knots: post, limit: 400 },
      Branch { parent: 0, fork: 30, rank: 1, knots: arm, limit: limb_limit },
      Branch { parent: limb, fork: 4, rank: 2, knots: straight(arm[4].at, 0.3, 5), limit: 200 },
    ],
    berries: [Berry { branch: limb, knot: 16 }],
  }
}
