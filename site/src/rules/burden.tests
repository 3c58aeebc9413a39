// A trunk (0) with two limbs (1 and 2). The first limb has two twigs (3 and 4).
fn small_tree() -> Burden {
  Burden([
    Limb { parent: none, limit: 6 },
    Limb { parent: 0, limit: 4 },
    Limb { parent: 0, limit: 4 },
    Limb { parent: 1, limit: 3 },
    Limb { parent: 1, limit: 3 },
  ])
}

// Returns the branches that snapped.
fn freeze_on(edit tree: Burden, branches: [Size]) -> List<Size> {
  var snapped = List<Size>()
  for branch in branches {
    if not tree.is_standing(branch) { continue }
    if tree.add(Ice { branch, seat: :bark(1) }) is :snapped(broken, _) { snapped.push(broken) }
  }

  snapped
}

test "a branch carries its twigs' ice, and none of its neighbor's" {
  var tree = small_tree()
  expect freeze_on(edit tree, [3, 3, 4, 1, 2]) == []
  expect tree.loads == [5, 4, 1, 2, 1]
}

test "a twig holds exactly its limit, and snaps at one drop more" {
  var tree = small_tree()
  expect freeze_on(edit tree, [3, 3, 3, 2]) == []
  expect freeze_on(edit tree, [3]) == [3]
  expect tree.loads == [1, 0, 1, 0, 0]
}

test "twigs that are each within their limits can snap the limb that they share" {
  var tree = small_tree()
  expect freeze_on(edit tree, [3, 3, 4, 4, 4]) == [1]
  expect [0, 1, 2, 3, 4].map(branch => tree.is_standing(branch))
    == [true, false, true, false, false]
}

test "when a twig and its limb are both full, only the twig snaps" {
  var tree = small_tree()
  expect freeze_on(edit tree, [4, 3, 3, 3, 3]) == [3]
  expect tree.loads == [1, 1, 0, 0, 1]
}

test "a load is the branch's own ice plus its children's loads" (forks: List<u8>, drops: List<u8>) {
  var limbs: List<Limb> = [Limb { parent: none, limit: 12 }]
  for fork in forks {
    limbs.push(Limb { parent: Int(fork) % limbs.size, limit: Int(fork) % 7 })
  }

  var tree = Burden(limbs)
  _ = freeze_on(edit tree, drops.map(drop => Int(drop) % limbs.size))

  var expected = List.filled_by(limbs.size, i => tree.ice.count(piece => piece.branch == i))
  for i, limb in reverse limbs {
    if limb.parent is some(parent) { expected[parent] += expected[i] }
  }

  expect tree.loads == expected
}
