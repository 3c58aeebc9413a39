import random
import ./burden { Ice }
import ./orchard { Kind }
import ./samples { heaps, iced, limb, pile, signpost, twig }
import ./vector { heading, xy }

const rightward = xy(100.0, 0.0)
const downward = xy(0.0, 100.0)

test "an icicle is in the way from its root to its tip, and no further" {
  grown = signpost()
  course = iced(grown, pile(limb, 8, 8))
  tip = course.peg(limb, 8).icicle_tip()
  beside = tip + xy(-3.0, -F64(each(1, 20, 45)))
  expect find(Course(grown), grown, [], beside, rightward) is none
  expect find(course, grown, [], beside, rightward)
    is some(Contact { surface: :icicle(samples.limb, 8, _), is_icy: true, .. })
  expect find(course, grown, [], beside, -rightward) is none
  expect find(course, grown, [], tip + xy(-1.0, 4.0), rightward) is none
}

test "glaze is struck further out than the bare bark was" {
  grown = signpost()
  beside_post = xy(372.0, tree.ground_level - 9.0 * 12.0)
  expect find(Course(grown), grown, [], beside_post, rightward) is none
  expect find(iced(grown, pile(0, 9, 8)), grown, [], beside_post, rightward)
    is some(Contact { surface: :bark(0, _), is_icy: true, .. })
}

test "nothing is left to strike where a snapped limb, its twig and its berry were" {
  grown = signpost(limb_limit: 3)
  (whole, broken) = (Course(grown), iced(grown, pile(limb, 8, 4)))
  middle = each(whole.peg(limb, 12).at, whole.peg(twig, 5).at, whole.berry_center(grown, 0))
  expect find(whole, grown, [], middle - xy(0.0, 3.0), downward) is not none
  expect find(broken, grown, [], middle - xy(0.0, 3.0), downward) is none
}

test "a drop that grazes the icy tip of a level limb strikes it" {
  grown = signpost(slope: 0.0)
  course = iced(grown, pile(limb, 20, 1))
  tip = course.peg(limb, 20)
  at = tip.at + xy(tip.outer_radius() + drop_radius - 0.1, 0.0)
  expect find(course, grown, [], at, -rightward)?.surface == :bark(limb, 20.0)
}

// A slow model of the course: each solid thing is a rod with round ends, which may taper.
data Rod { from: Vector, to: Vector, from_radius: F64, to_radius: F64 }

fn ball(center: Vector, radius: F64) -> Rod {
  Rod { from: center, to: center, from_radius: radius, to_radius: radius }
}

// A berry as it's painted: with a bead on each icy side, or else with a shell and perhaps an
// icicle.
fn rods_of_berry(center: Vector, sides: [Int]) -> List<Rod> {
  if Set.of(sides).size < 6 {
    beads = sides.map(side => ball(center + heading(F64(180 + side * 60).to_radians()) * 9.5, 5.0))
    return beads + [ball(center, 9.5)]
  }

  if sides.size == 6 { return [ball(center, 14.5)] }
  root = center + xy(0.0, 14.5)
  tip = root + xy(0.0, 7.0 * F64(sides.size - 6).sqrt())
  [ball(center, 14.5), Rod { from: root, to: tip, from_radius: 2.6, to_radius: 0.0 }]
}

fn rods_of(course: Course, grown: Tree, ice: [Ice]) -> List<Rod> {
  var rods = List<Rod>()
  for bough in course.boughs.filter(it => it.fallen_for is none) {
    for knot, peg in bough.pegs {
      if bough.pegs.get(knot + 1) is some(next) {
        (from_radius, to_radius) = (peg.radius + peg.glaze, next.radius + next.glaze)
        rods.push(Rod { from: peg.at, to: next.at, from_radius, to_radius })
      }

      if peg.icicle > 0.0 {
        tip = peg.at + xy(0.0, peg.radius + peg.glaze + peg.icicle)
        rods.push(Rod { from: peg.at, to: tip, from_radius: peg.icicle_radius(), to_radius: 0.0 })
      }
    }
  }

  for index, berry in grown.berries {
    if course.boughs[berry.branch].fallen_for is not none { continue }
    center = course.boughs[berry.branch].pegs[berry.knot].at + xy(0.0, 22.0)
    sides = ice.filter_map(piece => if piece.seat is :berry(on, side) and on == index {
      side
    } else {
      none
    })

    rods += rods_of_berry(center, sides)
  }

  rods
}

// How deep a drop is in the rods that it's moving into, or 0 if it touches none.
fn deepest_overlap(rods: [Rod], at: Vector, velocity: Vector) -> F64 {
  var deepest = 0.0
  for rod in rods {
    share = at.share_along(rod.from, rod.to)
    away = at - (rod.from + (rod.to - rod.from) * share)
    radius = rod.from_radius + (rod.to_radius - rod.from_radius) * share
    if away.along(velocity) < 0.0 { deepest = max(deepest, radius + 3.2 - away.length()) }
  }

  deepest
}

// Each berry gets from no drops up to twice what would seal it.
fn coats(grown: Tree, edit rng: random.Rng) -> List<Ice> {
  var ice = List<Ice>()
  for index, berry in grown.berries {
    first = rng.below(6)
    for drop in 0..rng.below(13) {
      ice.push(Ice { branch: berry.branch, seat: :berry(index, (first + drop) % 6) })
    }
  }

  ice
}

test "the quick search finds what a look at all of the wood, berries and ice does" (
  kind: Kind,
  seed: u16,
) {
  set_time_limit(120s)
  var rng = random.new(seed)
  grown = kind.grow()
  ice = heaps(grown, edit rng) + coats(grown, edit rng)
  course = iced(grown, ice)
  rods = rods_of(course, grown, ice)

  // Each drop is put close to some part of the tree, whether that has fallen or not.
  targets = rods + rods_of(Course(grown), grown, [])
  for _ in 0..300 {
    rod = targets[rng.below(targets.size)]
    at = rod.from.toward(rod.to, rng.float()) + heading(rng.float() * 6.3) * (rng.float() * 14.0)
    velocity = heading(rng.float() * 6.3) * 200.0
    found = find(course, grown, ice, at, velocity)?.overlap else 0.0
    expect found.is_near(deepest_overlap(rods, at, velocity), 1e-9)
  }
}
