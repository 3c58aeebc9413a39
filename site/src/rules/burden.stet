// The ice on a tree, what each branch has to carry, and when one snaps. Weights are counted in
// drops. Nothing here knows where a branch is, only what it grows from.

// The trunk has no parent.
pub data Limb { parent: Size?, limit: Size }

// A branch comes after the one that it grows from, so no branch can grow from itself.
pub type Limbs = List<Limb>
  where every i in 0..it.size {
    if it[i].parent is some(parent) { parent < i }
  }

// Where on its branch a drop has frozen: at a knot of the bark, or on one side of a berry.
pub type Seat = bark(knot: Int) | berry(berry: Int, side: Int)

// One frozen drop.
pub data Ice { branch: Size, seat: Seat }

// What came of adding a drop. A branch that snaps sheds its ice, and the new drop with it.
pub type Verdict = held | snapped(branch: Size, shed: List<Ice>)

pub type Burden {
  pub readonly limbs: Limbs,
  pub readonly ice: List<Ice>,
  pub readonly loads: List<Size>,
  pub readonly snapped: List<Size>,
}
  // A branch carries the ice on itself and on all of its smaller twigs.
  claim @loads.size == @limbs.size
  claim every branch in 0..@limbs.size {
    @loads[branch] == @ice.count(piece => grows_from(@limbs, piece.branch, branch))
  }
  // No branch is ever left holding more than its limit.
  claim every branch in 0..@limbs.size { @loads[branch] <= @limbs[branch].limit }
  // No ice is left hanging where a branch used to be.
  claim every piece in @ice {
    every branch in @snapped { not grows_from(@limbs, piece.branch, branch) }
  }

// Whether `twig` is `branch`, or its parent is, or its parent's parent, and so on.
pub spec fn grows_from(limbs: [Limb], twig: Int, branch: Int) -> Bool {
  decreases max(twig, 0)

  if twig == branch { return true }
  parent = limbs.get(twig)?.parent else return false
  parent < twig and grows_from(limbs, parent, branch)
}

pub fn carries(limbs: Limbs, branch: Size, twig: Size) -> Bool {
  claim result == grows_from(limbs, twig, branch)

  var at = twig
  while at != branch { at = limbs.get(at)?.parent else return false }

  true
}

fn weigh(limbs: Limbs, ice: [Ice]) -> List<Size> {
  claim result.size == limbs.size
  claim every branch in 0..limbs.size {
    result[branch] == ice.count(piece => grows_from(limbs, piece.branch, branch))
  }

  List.filled_by(limbs.size, branch => ice.count(piece => carries(limbs, branch, piece.branch)))
}

pub fn Burden.new(take limbs: Limbs) -> Burden {
  claim result.limbs == limbs
  claim result.ice.is_empty() and result.snapped.is_empty()

  Burden { loads: weigh(limbs, []), limbs, ice: [], snapped: [] }
}

// False once this twig has snapped, or any branch that it grew from.
pub fn Burden.is_standing(self, twig: Size) -> Bool {
  claim result == every branch in @snapped { not grows_from(@limbs, twig, branch) }

  not @snapped.any(branch => carries(@limbs, branch, twig))
}

// Whether one more drop on `twig` would take `branch` past its limit.
spec fn Burden.would_overload(self, branch: Int, twig: Int) -> Bool {
  grows_from(@limbs, twig, branch) and @loads[branch] + 1 > @limbs[branch].limit
}

// Freezes a drop onto the tree. If that's too much for several branches, the one furthest out
// snaps, which relieves the others.
pub fn Burden.add(edit self, piece: Ice) -> Verdict {
  proved require @is_standing(piece.branch)
  claim @limbs == old @limbs
  claim match result {
    :held => @ice == old @ice + [piece] and @snapped == old @snapped
    :snapped(branch, shed) => branch < @limbs.size
      and (old self).would_overload(branch, piece.branch)
      and @snapped == old @snapped + [branch]
      and @ice.size + shed.size == old @ice.size + 1
  }

  // A snap never takes less ice than the limit that was shown, nor any from another branch.
  claim if result is :snapped(branch, shed) {
    shed.size > @limbs[branch].limit
      and @ice == (old @ice).filter(other => not grows_from(@limbs, other.branch, branch))
  }

  // No branch further out was overloaded, since a twig comes after the branch that it grows from.
  claim if result is :snapped(branch, _) {
    every later in branch + 1..@limbs.size { not (old self).would_overload(later, piece.branch) }
  }

  if @weak_point(piece.branch) is some(branch) { return :snapped(branch, @snap(branch) + [piece]) }

  @ice.push(piece)
  @loads = weigh(@limbs, @ice)
  :held
}

// The branch furthest out that one more drop on `twig` would overload.
fn Burden.weak_point(self, twig: Size) -> Size? {
  claim match result {
    some(branch) => branch < @limbs.size and @would_overload(branch, twig)
    none => every branch in 0..@limbs.size { not @would_overload(branch, twig) }
  }

  claim if result is some(branch) {
    every later in branch + 1..@limbs.size { not @would_overload(later, twig) }
  }

  for branch in reverse 0..@limbs.size {
    if @loads[branch] == @limbs[branch].limit and carries(@limbs, branch, twig) { return branch }
  }

  none
}

// Returns the ice that the branch was carrying.
fn Burden.snap(edit self, branch: Size) -> List<Ice> {
  proved require branch < @limbs.size
  claim @limbs == old @limbs and @snapped == old @snapped + [branch]
  claim @ice == (old @ice).filter(other => not grows_from(@limbs, other.branch, branch))
  claim result.size == old @loads[branch] and @ice.size + result.size == old @ice.size

  (kept, shed) = part(@limbs, @ice, branch)
  @ice = kept
  @snapped.push(branch)
  @loads = weigh(@limbs, @ice)
  shed
}

// Parts the ice that `branch` doesn't carry from the ice that it does.
fn part(limbs: Limbs, ice: [Ice], branch: Size) -> (List<Ice>, List<Ice>) {
  claim result.0 == ice.filter(piece => not grows_from(limbs, piece.branch, branch))
  claim result.1.size == ice.count(piece => grows_from(limbs, piece.branch, branch))
  claim result.0.size + result.1.size == ice.size

  var others = List<Ice>(), carried = List<Ice>()
  for piece in ice {
    if carries(limbs, branch, piece.branch) { carried.push(piece) } else { others.push(piece) }
  }

  (others, carried)
}
