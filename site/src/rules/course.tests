import ./orchard { Kind }
import ./samples { iced, limb, pile, signpost, twig }

test "more ice bends a limb further, and its twig and berry go with it" {
  grown = signpost(limb_limit: 20)
  [bare, light, heavy] =
    [0, 5, 20].map(drops => iced(grown, pile(limb, 10, drops))) else panic("three")
  expect bare.peg(limb, 20).at.distance_to(grown.branches[limb].knots[20].at) < 0.001
  expect bare.peg(limb, 20).at.y + 5.0 < light.peg(limb, 20).at.y < heavy.peg(limb, 20).at.y - 20.0
  expect heavy.peg(twig, 0).at == heavy.peg(limb, 4).at
  expect heavy.berry_center(grown, 0).y > bare.berry_center(grown, 0).y + 20.0
}

test "ice on a twig bends the limb that it grows from" {
  grown = signpost(limb_limit: 20)
  expect iced(grown, pile(twig, 3, 10)).peg(limb, 20).at.y > Course(grown).peg(limb, 20).at.y + 10.0
}

test "an icicle grows with each drop under level wood, and upright wood is only glazed" {
  course = iced(signpost(), pile(limb, 6, 2) + pile(limb, 12, 8) + pile(0, 9, 8))
  expect [6, 7, 12].map(knot => course.peg(limb, knot).icicle) == [22.0, 0.0, 55.0]
  expect course.peg(0, 9).icicle == 0.0
  expect course.peg(0, 9).glaze > course.peg(0, 11).glaze > course.peg(0, 13).glaze == 0.0
}

test "a snapped limb falls with its twig, and leaves the trunk" {
  course = iced(signpost(limb_limit: 3), pile(twig, 3, 4))
  expect course.boughs.map(bough => bough.fallen_for) == [none, fall_seconds, fall_seconds]
}

test "no berry touches the ground, even with every branch bent to its limit" {
  grown = each(Kind.all).grow()
  var course = Course(grown)
  for index in 0..grown.branches.size {
    course.boughs[index].strain = 1.0
    course.bend(grown, index)
  }

  for berry in 0..grown.berries.size {
    expect course.berry_center(grown, berry).y + 2.0 * coat.ring_radius < tree.ground_level
  }
}
