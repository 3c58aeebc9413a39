fn ice_on(berry: Int, covered: [Int]) -> List<Ice> {
  covered.map(side => Ice { branch: 0, seat: :berry(berry, side) })
}

test "any one gap leaves a berry unsealed, however thick the rest is" {
  gap = each(0..8)
  others = [0, 1, 2, 3, 4, 5, 6, 7].filter(side => side != gap)
  ice = ice_on(0, others + others)
  expect covered_sides(ice, 0) == 7 and not is_sealed(ice, 0)
  expect nearest_bare_side(ice, 0, each(0..8)) == gap
  expect is_sealed(ice + ice_on(0, [gap]), 0)
}

test "ice on one berry does nothing for another" {
  ice = ice_on(1, [0, 1, 2, 3, 4, 5, 6, 7])
  expect is_sealed(ice, 1) and covered_sides(ice, 0) == 0
}

test "a drop creeps the short way round to a bare side" {
  expect nearest_bare_side([], 0, 4) == 4
  expect nearest_bare_side(ice_on(0, [7, 0, 1, 2]), 0, 0) == 6
}
