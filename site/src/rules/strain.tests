import ./burden { Ice, Limb }

// A trunk with a limb (1) and a twig on that (2), and another limb (3).
fn tree_with(on_twig: Int, on_other_limb: Int) -> Burden {
  var tree = Burden([
    Limb { parent: none, limit: 100 },
    Limb { parent: 0, limit: 40 },
    Limb { parent: 1, limit: 14 },
    Limb { parent: 0, limit: 40 },
  ])

  for branch in List.filled(on_twig, 2) + List.filled(on_other_limb, 3) {
    piece = Ice { branch, seat: :bark(1) }
    if tree.is_standing(piece.branch) { _ = tree.add(piece) }
  }

  tree
}

fn tagged(tree: Burden, aimed: Size? = none, shows_all: Bool = false) -> List<Text> {
  shown(tree, aimed, shows_all).map(it => "{it.load}/{it.limit} {it.level().name}")
}

test "a gauge appears at half the limit, or when a burst could pass it" {
  expect tagged(tree_with(4, 19)) == []
  expect tagged(tree_with(5, 20)) == ["5/14 critical", "20/40 heavy"]
}

test "aiming at a twig shows each branch between it and the ground" {
  expect tagged(tree_with(2, 1), aimed: 2) == ["3/100 easy", "2/40 easy", "2/14 easy"]
}

test "all limits can be shown, but not that of a twig that's gone" {
  expect tagged(tree_with(15, 0), shows_all: true) == ["0/100 easy", "0/40 easy", "0/40 easy"]
}

test "the tightest branch has the least room left, and not the greatest share" {
  expect tightest(tree_with(0, 0)) is none
  expect tightest(tree_with(3, 28)) == Gauge { branch: 2, load: 3, limit: 14 }
  expect tightest(tree_with(3, 30)) == Gauge { branch: 3, load: 30, limit: 40 }
}
