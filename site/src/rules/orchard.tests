import ./burden
import ./coat
import ./tree

test "each tree has all of its berries, and fits the scene" {
  kind = each(Kind.all)
  grown = kind.grow()
  expect grown.berries.size == kind.berries
  for knot in grown.branches.flat_map(branch => branch.knots) {
    expect 0.0 < knot.at.x < tree.scene_width and 120.0 < knot.at.y <= tree.ground_level
  }
}

test "each branch starts on its parent, and is no thicker or stronger" {
  grown = each(Kind.all).grow()
  for branch in grown.branches {
    parent = grown.branches[branch.parent else continue]
    fork = parent.knots[branch.fork]
    expect branch.knots[0].at == fork.at
    expect branch.knots[0].radius <= fork.radius and branch.limit <= parent.limit
  }
}

test "each branch can hold the ice that its berries need" {
  grown = each(Kind.all).grow()
  limbs = grown.limbs()
  for index, limb in limbs {
    berries = grown.berries.count(berry => burden.carries(limbs, index, berry.branch))
    expect limb.limit > berries * coat.sides
  }
}
