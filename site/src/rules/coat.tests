import ./vector { Vector, heading }

fn ice_on(berry: Int, covered: [Int]) -> List<Ice> {
  covered.map(side => Ice { branch: 0, seat: :berry(berry, side) })
}

test "any one gap leaves a berry unsealed, however thick the rest is" {
  gap = each(0..6)
  others = [0, 1, 2, 3, 4, 5].filter(side => side != gap)
  ice = ice_on(0, others + others)
  expect covered_sides(ice, 0) == 5 and not is_sealed(ice, 0)
  expect nearest_bare_side(ice, 0, each(0..6)) == gap
  expect is_sealed(ice + ice_on(0, [gap]), 0)
}

test "ice on one berry does nothing for another" {
  ice = ice_on(1, [0, 1, 2, 3, 4, 5])
  expect is_sealed(ice, 1) and covered_sides(ice, 0) == 0
}

test "a drop creeps the short way round to a bare side" {
  expect nearest_bare_side([], 0, 4) == 4
  expect nearest_bare_side(ice_on(0, [5, 0, 1, 2]), 0, 0) == 4
}

// Whether a straight line from the middle of the berry can get out without touching a bead.
fn has_a_way_out(covered: [Int]) -> Bool {
  for degrees in 0..360 {
    outside = heading(F64(degrees).to_radians()) * 100.0
    is_blocked = covered.any(side => {
      bead = offset(F64(side))
      bead.distance_to(outside * bead.share_along(Vector {}, outside)) < bead_radius
    })

    if not is_blocked { return true }
  }

  false
}

test "a berry is sealed just when its beads shut it in on every side" {
  pattern = each(0..64)
  covered = [0, 1, 2, 3, 4, 5].filter(side => (pattern >> side) & 1 == 1)
  expect is_sealed(ice_on(0, covered), 0) == not has_a_way_out(covered)
}

test "a direction leads back to its side" {
  side = F64(each(1..6))
  expect side_facing(offset(side)).is_near(side, 0.001)
}
