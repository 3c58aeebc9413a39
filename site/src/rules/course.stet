// The tree as the rain meets it: bent by its loads, thickened by glaze, and hung with icicles.
import ./burden { Burden, Ice }
import ./coat
import ./tree { Branch, Tree, link_length }
import ./vector { Vector, heading, xy }

pub const ticks_a_second = 120
pub const tick_seconds = 1.0 / F64(ticks_a_second)

// How far a limb and a twig have turned by their tips, in radians, when they're at their limits.
const limb_bend = 0.4
const twig_bend = 0.6
const stiffness = 70.0
const damping = 7.0

// Glaze gets closer to this with each drop, and never reaches it.
pub const thickest_glaze = 4.5

// A snapped branch lies still after this long.
pub const fall_seconds = 1.6

// A knot where it is now. `pile` counts the drops that froze at it, `glaze` is the thickness of
// the ice on its bark, and `icicle` is the length of what hangs below.
pub data Peg {
  at: Vector,
  angle: F64,
  radius: F64,
  pile: Int = 0,
  glaze: F64 = 0.0,
  icicle: F64 = 0.0,
}

// A branch where it is now. `strain` springs toward its load's share of its limit. One that has
// snapped keeps the shape that it had, and counts the seconds since.
pub data Bough {
  pegs: List<Peg>,
  strain: F64 = 0.0,
  strain_rate: F64 = 0.0,
  fallen_for: F64? = none,
}

pub type Course { pub readonly boughs: List<Bough>, pub readonly is_still: Bool = true }

pub fn Peg.outer_radius(self) -> F64 { @radius + @glaze }
pub fn Peg.icicle_tip(self) -> Vector { @at + xy(0.0, @outer_radius() + @icicle) }

// Half of the icicle's width at its root.
pub fn Peg.icicle_radius(self) -> F64 { 2.2 + @icicle * 0.055 }

pub fn Bough.is_standing(self) -> Bool { @fallen_for is none }

pub spec fn Course.has_standing(self, branch: Int) -> Bool {
  @boughs.get(branch) is some(bough) and bough.fallen_for is none
}

// Whether each peg's pile is just the drops of `ice` that froze at its knot.
pub spec fn Course.is_piled_with(self, ice: [Ice]) -> Bool {
  every branch, bough in @boughs {
    every knot, peg in bough.pegs { peg.pile == drops_at(ice, branch, knot) }
  }
}

spec fn drops_at(ice: [Ice], branch: Int, knot: Int) -> Int {
  ice.count(piece => piece.branch == branch and piece.seat == :bark(knot))
}

pub fn Course.new(grown: Tree) -> Course {
  claim result.boughs.size == grown.branches.size
  claim every branch in 0..grown.branches.size { result.has_standing(branch) }
  claim result.is_piled_with([])

  boughs = grown.branches.map(branch => Bough {
    pegs: branch.knots.map(knot => Peg { at: knot.at, angle: knot.angle, radius: knot.radius }),
  })

  Course { boughs }
}

pub fn Course.peg(self, branch: Int, knot: Int) -> Peg { @boughs[branch].pegs[knot] }

pub fn Course.berry_center(self, grown: Tree, index: Int) -> Vector {
  berry = grown.berries[index]
  @peg(berry.branch, berry.knot).at + xy(0.0, tree.stalk_length)
}

// Roughly where a frozen drop is.
pub fn Course.locate(self, grown: Tree, piece: Ice) -> Vector {
  match piece.seat {
    :bark(knot) => @peg(piece.branch, knot).at
    :berry(berry, side) => @berry_center(grown, berry) + coat.offset(F64(side))
  }
}

// Brings the glaze and the icicles up to date with the ice that the tree holds.
pub fn Course.refreeze(edit self, grown: Tree, burden: Burden) {
  claim @boughs.size == old @boughs.size
  claim every branch in 0..@boughs.size {
    @has_standing(branch) == ((old self).has_standing(branch) and burden.is_standing(branch))
  }

  claim @is_piled_with(burden.ice)

  for index in 0..@boughs.size {
    edit bough = @boughs[index]
    if bough.is_standing() and not burden.is_standing(index) { bough.fallen_for = 0.0 }
    for edit peg in bough.pegs { peg.pile = 0 }
  }

  for piece in burden.ice {
    if piece.seat is :bark(knot) { @boughs[piece.branch].pegs[knot].pile += 1 }
  }

  for index in 0..@boughs.size { shape_ice(edit @boughs[index].pegs, grown, index) }
  @is_still = false
}

fn shape_ice(edit pegs: List<Peg>, grown: Tree, branch: Int) {
  for knot in 0..pegs.size {
    // A drop spreads a little way along the bark before it sets.
    var water = 0.0
    for near in max(knot - 3, 0)..min(knot + 4, pegs.size) {
      water += F64(pegs[near].pile) * (1.0 - F64((near - knot).abs()) / 4.0)
    }

    pegs[knot].glaze = thickest_glaze * water / (water + 1.2)
    pegs[knot].icicle = if can_hang_icicle(grown, branch, knot) {
      icicle_length(pegs[knot].pile)
    } else {
      0.0
    }
  }
}

// None hangs right beside a stalk, where it would hide the berry and take all of its water. Nor
// does one hang from the base of a branch, which is inside its parent's wood.
fn can_hang_icicle(grown: Tree, branch: Int, knot: Int) -> Bool {
  wood = grown.branches[branch].knots[knot]
  is_hanging_tip = knot == grown.branches[branch].last_knot() and heading(wood.angle).y > 0.0
  is_by_stalk = grown.berries.any(berry => berry.branch == branch and (berry.knot - knot).abs() < 2)
  (wood.is_level() or is_hanging_tip) and not is_by_stalk and knot > 0
}

// Each drop adds less than the last, since the icicle widens too.
fn icicle_length(drops: Int) -> F64 { 110.0 * F64(drops) / (F64(drops) + 8.0) }

// Moves the branches on by one tick.
pub fn Course.sway(edit self, grown: Tree, burden: Burden) {
  claim @boughs.size == old @boughs.size
  claim every branch in 0..@boughs.size { @has_standing(branch) == (old self).has_standing(branch) }
  claim if (old self).is_piled_with(burden.ice) { @is_piled_with(burden.ice) }

  if @is_still { return }
  @is_still = true
  for index, branch in grown.branches {
    if @boughs[index].fallen_for is some(seconds) {
      @boughs[index].fallen_for = min(seconds + tick_seconds, fall_seconds)
      if seconds < fall_seconds { @is_still = false }
    } else {
      share = F64(burden.loads[index]) / F64(max(branch.limit, 1))
      if @boughs[index].spring_toward(share) { @is_still = false }
      @bend(grown, index)
    }
  }
}

// Returns false once it has come to rest.
fn Bough.spring_toward(edit self, share: F64) -> Bool {
  if (share - @strain).abs() < 0.002 and @strain_rate.abs() < 0.01 {
    @strain = share
    @strain_rate = 0.0
    return false
  }

  @strain_rate += ((share - @strain) * stiffness - @strain_rate * damping) * tick_seconds
  @strain += @strain_rate * tick_seconds
  true
}

// Lays a branch out from its parent, which has been laid out already. Each link gives way by how
// level it is, so an upright one hardly bends.
fn Course.bend(edit self, grown: Tree, index: Int) {
  branch = grown.branches[index]
  var at = tree.root, turn = 0.0
  if branch.parent is some(parent) {
    fork = @peg(parent, branch.fork)
    at = fork.at
    turn = fork.angle - grown.branches[parent].knots[branch.fork].angle
  }

  edit bough = @boughs[index]
  give = bough.strain * full_bend(branch) / F64(branch.knots.size)
  for knot, wood in branch.knots {
    turn += give * (wood.angle + turn).sin()
    bough.pegs[knot].at = at
    bough.pegs[knot].angle = wood.angle + turn
    at += heading(wood.angle + turn) * link_length
  }
}

fn full_bend(branch: Branch) -> F64 {
  if branch.rank <= 1 { limb_bend } else { twig_bend }
}
