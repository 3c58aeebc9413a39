// Finds what a falling drop has run into.
import ./burden { Ice }
import ./coat
import ./course { Bough, Course, Peg, thickest_glaze }
import ./tree { Tree, link_length }
import ./vector { Vector, mix }

pub const drop_radius = 3.2

// On bark, `along` counts knots from the base of the branch. On an icicle, `depth` is the share of
// the way from the wood to the tip. On a berry's icicle, it's the distance below the shell.
pub type Surface =
  | bark(branch: Size, along: F64)
  | icicle(branch: Size, knot: Int, depth: F64)
  | berry(berry: Int)
  | berry_icicle(berry: Int, depth: F64)

// Whether a surface is still up in the tree. An icicle or a berry goes with its branch.
pub spec fn Surface.is_standing(self, course: Course, grown: Tree) -> Bool {
  match self {
    :bark(branch, _) | :icicle(branch, _, _) => course.has_standing(branch)
    :berry(berry) | :berry_icicle(berry, _) =>
      grown.berries.get(berry) is some(it) and course.has_standing(it.branch)
  }
}

// `normal` points out of the surface, and `overlap` is how far the drop has sunk in.
pub data Contact { surface: Surface, normal: Vector, overlap: F64, is_icy: Bool }

// Of the things that the drop touches and is moving into, the one that it's deepest in.
pub fn find(course: Course, grown: Tree, ice: [Ice], at: Vector, velocity: Vector) -> Contact? {
  // No drop strikes a branch that has snapped off, or anything that hung from it.
  claim if result is some(touch) { touch.surface.is_standing(course, grown) }

  var probe = Probe { at, velocity }
  for index, bough in course.boughs {
    if not bough.is_standing() or is_out_of_reach(bough, at) { continue }
    for knot, peg in bough.pegs {
      // Wood thins toward the tip, but the far end of a link may have more glaze on it.
      reach = link_length + peg.radius + thickest_glaze + drop_radius
      if (peg.at.x - at.x).abs() > reach { continue }
      if knot + 1 < bough.pegs.size { probe.try_link(index, knot, peg, bough.pegs[knot + 1]) }
      if peg.icicle > 0.0 { probe.try_icicle(index, knot, peg) }
    }
  }

  for index, berry in grown.berries {
    center = course.berry_center(grown, index)
    is_near = (center.x - at.x).abs() <= coat.shell_radius + drop_radius
    if is_near and course.boughs[berry.branch].is_standing() { probe.try_berry(index, center, ice) }
  }

  probe.deepest
}

// Most branches are ruled out by this, which keeps the search cheap.
fn is_out_of_reach(bough: Bough, at: Vector) -> Bool {
  base = bough.pegs[0]
  reach = F64(bough.pegs.size + 1) * link_length + base.radius
  (at.x - base.at.x).abs() > reach or at.y < base.at.y - reach
}

type Probe { at: Vector, velocity: Vector, deepest: Contact? = none }

fn Probe.try_link(edit self, branch: Size, knot: Int, from: Peg, to: Peg) {
  share = @at.share_along(from.at, to.at)
  radius = mix(from.outer_radius(), to.outer_radius(), share)
  @try_circle(
    :bark(branch, F64(knot) + share),
    from.at.toward(to.at, share),
    radius,
    from.glaze > 1.0,
  )
}

fn Probe.try_icicle(edit self, branch: Size, knot: Int, peg: Peg) {
  depth = @at.share_along(peg.at, peg.icicle_tip())
  center = peg.at.toward(peg.icicle_tip(), depth)
  @try_circle(:icicle(branch, knot, depth), center, peg.icicle_radius() * (1.0 - depth), true)
}

fn Probe.try_berry(edit self, berry: Int, center: Vector, ice: [Ice]) {
  if not coat.is_sealed(ice, berry) {
    @try_circle(:berry(berry), center, coat.ring_radius, false)
    for side in 0..coat.sides {
      if coat.is_covered(ice, berry, side) {
        @try_circle(:berry(berry), center + coat.offset(F64(side)), coat.bead_radius, true)
      }
    }

    return
  }

  @try_circle(:berry(berry), center, coat.shell_radius, true)
  length = coat.icicle_length(ice, berry)
  if length == 0.0 { return }
  (root, tip) = (center + coat.below_shell(0.0), center + coat.below_shell(length))
  share = @at.share_along(root, tip)
  radius = coat.icicle_radius * (1.0 - share)
  @try_circle(:berry_icicle(berry, length * share), root.toward(tip, share), radius, true)
}

fn Probe.try_circle(edit self, surface: Surface, center: Vector, radius: F64, is_icy: Bool) {
  overlap = radius + drop_radius - @at.distance_to(center)
  if overlap <= (@deepest?.overlap else 0.0) { return }
  normal = (@at - center).direction()
  if normal.along(@velocity) < 0.0 { @deepest = Contact { surface, normal, overlap, is_icy } }
}
