import ./aim { Aim }
import ./burden
import ./coat
import ./course { Course }
import ./night { Night }
import ./tree

test "each tree fits the scene, and its berries hang clear of the wood" {
  grown = each(Kind.all).grow()
  centers = List.filled_by(grown.berries.size, berry => Course(grown).berry_center(grown, berry))
  expect centers.size >= 3
  for knot in grown.branches.flat_map(branch => branch.knots) {
    expect 0.0 < knot.at.x < tree.scene_width and 120.0 < knot.at.y <= tree.ground_level
    expect centers.all(
      it => it.distance_to(knot.at) > knot.radius + coat.ring_radius + coat.bead_radius
    )
  }
}

// These were found by a search that tried about a hundred aims for each burst.
table solution(kind: Kind) -> List<(Int, Int)> {
  :crabapple   => [(452, 0), (51, 18), (706, -18), (713, -18)]
  :rowan       => [(596, -18), (675, 0), (178, 36), (65, 0)]
  :winterberry => [(668, -18), (27, 18), (130, 18), (497, -18), (504, -18), (511, 36), (566, 0)]
  :hawthorn    => [(92, 36), (651, 0), (466, 18), (665, -36), (120, 0), (151, -18), (446, 36)]
  :cherry      => [(452, 0), (555, 36), (58, 0), (233, 0), (624, -36), (727, -36), (734, -36), (645, -36), (76, 36), (83, 36), (306, -36), (145, 36)]
  :elder       => [(212, -36), (27, 36), (658, -36), (257, 18), (740, -18), (703, 0), (740, -18), (645, -36), (220, 0), (251, -18), (740, -18)]
}

test "each tree can be glazed under par" {
  set_time_limit(120s)
  kind = each(Kind.all)
  var night = Night(kind.grow())
  for (x, slant) in solution(kind) {
    expect night.release(Aim { x, slant })
    night.settle()
  }

  expect night.outcome() == :won and night.bursts < kind.par
}

test "the first tree can be glazed just by raining straight above each berry" {
  var night = Night(Kind.crabapple.grow())
  for berry in 0..night.tree.berries.size {
    while not night.is_sealed(berry) {
      expect night.release(aim.near(night.course.berry_center(night.tree, berry).x, 0.0))
      night.settle()
    }
  }

  expect night.outcome() == :won
}

test "each branch starts on its parent, and is no thicker or stronger" {
  grown = each(Kind.all).grow()
  for branch in grown.branches {
    parent = grown.branches[branch.parent else continue]
    fork = parent.knots[branch.fork]
    expect branch.knots[0].at == fork.at
    expect branch.knots[0].radius <= fork.radius and branch.limit <= parent.limit
  }
}

test "each branch can hold the ice that its berries need" {
  grown = each(Kind.all).grow()
  limbs = grown.limbs()
  for index, limb in limbs {
    berries = grown.berries.count(berry => burden.carries(limbs, index, berry.branch))
    expect limb.limit > berries * coat.sides
  }
}
