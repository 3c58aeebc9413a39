// The coat of ice on a berry. Its outline is cut into equal sides, and a drop covers one of them.
// Side 0 is underneath, and they count up clockwise from there.
import math { pi, tau }
import ./burden { Ice }
import ./vector { Vector, heading, xy }

pub const sides = 6

// A frozen drop is a bead that's centered this far from the middle of its berry. Beads on
// neighboring sides overlap, so a full set leaves no gap.
pub const ring_radius = 9.5
pub const bead_radius = 5.0

// Once the beads meet, they run together into one shell.
pub const shell_radius = ring_radius + bead_radius

// Half of the width of a berry's icicle, at its root.
pub const icicle_radius = 2.6

// From the middle of a berry to a side, or to a place between two sides.
pub fn offset(side: F64) -> Vector { heading(pi + side * tau / F64(sides)) * ring_radius }

// The opposite of `offset`.
pub fn side_facing(direction: Vector) -> F64 {
  ((-direction.x).atan2(direction.y) / tau * F64(sides)).floor_mod(F64(sides))
}

// Whether there's a frozen drop on every side of this berry.
pub spec fn is_surrounded(ice: [Ice], berry: Int) -> Bool {
  every side in 0..sides {
    any piece in ice { piece.seat == :berry(berry, side) }
  }
}

pub fn is_covered(ice: [Ice], berry: Int, side: Int) -> Bool {
  claim result == any piece in ice { piece.seat == :berry(berry, side) }

  ice.any(piece => piece.seat == :berry(berry, side))
}

pub fn covered_sides(ice: [Ice], berry: Int) -> Int {
  claim result == range_list(0, sides).count(side => is_covered(ice, berry, side))

  var covered = 0
  for side in 0..sides {
    if is_covered(ice, berry, side) { covered += 1 }
  }

  covered
}

pub fn drops_on(ice: [Ice], berry: Int) -> Int {
  ice.count(piece => piece.seat is :berry(on, _) and on == berry)
}

// The drops that freeze on a berry once it's sealed hang from its shell, as an icicle.
pub fn icicle_length(ice: [Ice], berry: Int) -> F64 {
  7.0 * F64(max(drops_on(ice, berry) - sides, 0)).sqrt()
}

// From the middle of a sealed berry to a point that's `depth` below the bottom of its shell.
pub fn below_shell(depth: F64) -> Vector { xy(0.0, shell_radius + depth) }

// A berry counts only when ice goes all the way round it.
pub fn is_sealed(ice: [Ice], berry: Int) -> Bool {
  claim result == is_surrounded(ice, berry)

  nearest_bare_side(ice, berry, 0) is none
}

// The side that a drop on the side `from` creeps to.
pub fn nearest_bare_side(ice: [Ice], berry: Int, from: Int) -> Int? {
  require 0 <= from < sides
  claim match result {
    some(side) => 0 <= side < sides and not is_covered(ice, berry, side)
    none => every side in 0..sides { is_covered(ice, berry, side) }
  }

  for offset in [0, 1, 5, 2, 4, 3] {
    side = (from + offset) % sides
    if not is_covered(ice, berry, side) { return side }
  }

  none
}
