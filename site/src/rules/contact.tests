import random
import ./orchard { Kind }
import ./samples { heaps, iced, limb, pile, signpost, twig }
import ./vector { heading, xy }

const rightward = xy(100.0, 0.0)
const downward = xy(0.0, 100.0)

test "an icicle is in the way from its root to its tip, and no further" {
  grown = signpost()
  course = iced(grown, pile(limb, 8, 8))
  tip = course.peg(limb, 8).icicle_tip()
  beside = tip + xy(-3.0, -F64(each(1, 20, 45)))
  expect find(Course(grown), grown, beside, rightward) is none
  expect find(course, grown, beside, rightward)
    is some(Contact { surface: :icicle(samples.limb, 8, _), is_icy: true, .. })
  expect find(course, grown, beside, -rightward) is none
  expect find(course, grown, tip + xy(-1.0, 4.0), rightward) is none
}

test "glaze is struck further out than the bare bark was" {
  grown = signpost()
  beside_post = xy(372.0, tree.ground_level - 9.0 * 12.0)
  expect find(Course(grown), grown, beside_post, rightward) is none
  expect find(iced(grown, pile(0, 9, 8)), grown, beside_post, rightward)
    is some(Contact { surface: :bark(0, _), is_icy: true, .. })
}

test "nothing is left to strike where a snapped limb, its twig and its berry were" {
  grown = signpost(limb_limit: 3)
  (whole, broken) = (Course(grown), iced(grown, pile(limb, 8, 4)))
  middle = each(whole.peg(limb, 12).at, whole.peg(twig, 5).at, whole.berry_center(grown, 0))
  expect find(whole, grown, middle - xy(0.0, 3.0), downward) is not none
  expect find(broken, grown, middle - xy(0.0, 3.0), downward) is none
}

test "a drop that grazes the icy tip of a level limb strikes it" {
  grown = signpost(slope: 0.0)
  course = iced(grown, pile(limb, 20, 1))
  tip = course.peg(limb, 20)
  at = tip.at + xy(tip.outer_radius() + drop_radius - 0.1, 0.0)
  expect find(course, grown, at, -rightward)?.surface == :bark(limb, 20.0)
}

// A slow model of the course: each solid thing is a rod with round ends, which may taper.
data Rod { from: Vector, to: Vector, from_radius: F64, to_radius: F64 }

fn rods_of(course: Course, grown: Tree) -> List<Rod> {
  var rods = List<Rod>()
  for bough in course.boughs.filter(it => it.fallen_for is none) {
    for knot, peg in bough.pegs {
      if bough.pegs.get(knot + 1) is some(next) {
        (from_radius, to_radius) = (peg.radius + peg.glaze, next.radius + next.glaze)
        rods.push(Rod { from: peg.at, to: next.at, from_radius, to_radius })
      }

      if peg.icicle > 0.0 {
        tip = peg.at + xy(0.0, peg.radius + peg.glaze + peg.icicle)
        rods.push(Rod { from: peg.at, to: tip, from_radius: peg.icicle_radius(), to_radius: 0.0 })
      }
    }
  }

  for berry in grown.berries.filter(it => course.boughs[it.branch].fallen_for is none) {
    center = course.boughs[berry.branch].pegs[berry.knot].at + xy(0.0, 22.0)
    rods.push(Rod { from: center, to: center, from_radius: 9.5, to_radius: 9.5 })
  }

  rods
}

// How deep a drop is in the rods that it's moving into, or 0 if it touches none.
fn deepest_overlap(rods: [Rod], at: Vector, velocity: Vector) -> F64 {
  var deepest = 0.0
  for rod in rods {
    share = at.share_along(rod.from, rod.to)
    away = at - (rod.from + (rod.to - rod.from) * share)
    radius = rod.from_radius + (rod.to_radius - rod.from_radius) * share
    if away.along(velocity) < 0.0 { deepest = max(deepest, radius + 3.2 - away.length()) }
  }

  deepest
}

test "the quick search finds what a look at every link, icicle and berry does" (
  kind: Kind,
  seed: u16,
) {
  set_time_limit(120s)
  var rng = random.new(seed)
  grown = kind.grow()
  course = iced(grown, heaps(grown, edit rng))
  rods = rods_of(course, grown)

  // Each drop is put close to some part of the tree, whether that has fallen or not.
  targets = rods + rods_of(Course(grown), grown)
  for _ in 0..300 {
    rod = targets[rng.below(targets.size)]
    at = rod.from.toward(rod.to, rng.float()) + heading(rng.float() * 6.3) * (rng.float() * 14.0)
    velocity = heading(rng.float() * 6.3) * 200.0
    found = find(course, grown, at, velocity)?.overlap else 0.0
    expect found.is_near(deepest_overlap(rods, at, velocity), 1e-9)
  }
}
