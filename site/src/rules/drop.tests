import random
import ./burden { Burden }
import ./orchard { Kind }
import ./samples { heaps, iced, limb, pile, signpost, twig }

data Journey { end: Step, at: Vector, bounces: Int }

// Follows one drop to its end, on the signpost with this ice on it.
fn follow(x: F64, y: F64, warmth: F64, ice: [Ice] = [], velocity: Vector = Vector {}) -> Journey {
  grown = signpost(limb_limit: 9999)
  var burden = Burden(grown.limbs()), course = Course(grown)
  for piece in ice {
    if burden.is_standing(piece.branch) { _ = burden.add(piece) }
  }

  course.refreeze(grown, burden)
  var drop = Drop { at: xy(x, y), motion: :flying(velocity), warmth }, bounces = 0
  loop {
    match drop.advance(World { tree: grown, course, ice }) {
      :moved => continue
      :bounced => bounces += 1
      end => return Journey { end, at: drop.at, bounces }
    }
  }
}

fn on_limb(seats: [burden.Seat]) -> List<Ice> { seats.map(seat => Ice { branch: limb, seat }) }

fn full_coat() -> List<Ice> { on_limb(List.filled_by(6, side => :berry(0, side))) }

test "a drop that meets nothing lands straight below" {
  journey = follow(100.0, 50.0, 2.0)
  expect journey.end == :landed and journey.at.x == 100.0 and journey.bounces == 0
}

test "a drop bounces after a long fall, and clings after a short one" {
  expect follow(480.0, 50.0, 2.0).bounces > 0
  expect follow(480.0, 355.0, 2.0).bounces == 0
}

test "a cold drop freezes where it strikes, and a warmer one further down the limb" {
  // The limb's knots are 11.6 apart from x = 380, so knot 7 is at x = 461.
  expect follow(461.0, 50.0, 0.0).end == :froze(Ice { branch: limb, seat: :bark(7) })
  expect follow(461.0, 350.0, 1.2).end is :froze(Ice { seat: :bark(9..=13), .. })
}

test "a running drop goes down a stalk, and covers the top of the berry" {
  expect follow(510.0, 365.0, 3.0).end == :froze(Ice { branch: limb, seat: :berry(0, 3) })
}

test "the last drop finds the last bare side, even underneath" {
  ice = full_coat().filter(piece => piece.seat != :berry(0, 0))
  expect follow(510.0, 365.0, 3.0, ice: ice).end == :froze(Ice { branch: limb, seat: :berry(0, 0) })
}

test "a drop runs past a sealed berry, and drips from the tip" {
  journey = follow(510.0, 365.0, 5.0, ice: full_coat())
  expect journey.end == :landed and journey.at.x > 611.0
}

// The berry's middle is at (565, 413), and its shell is painted out to 14.5 from there.
test "a sealed berry's shell is in a falling drop's way" {
  expect follow(580.5, 404.0, 0.0).end == :landed
  expect follow(580.5, 404.0, 0.0, ice: full_coat()).end
    == :froze(Ice { branch: limb, seat: :berry(0, 0) })
}

test "so is the icicle under a sealed berry" {
  long_coat = full_coat() + on_limb(List.filled(4, :berry(0, 0)))
  expect follow(550.0, 433.0, 0.0, ice: full_coat(), velocity: xy(250.0, 0.0)).end == :landed
  expect follow(550.0, 433.0, 0.0, ice: long_coat, velocity: xy(250.0, 0.0)).end
    == :froze(Ice { branch: limb, seat: :berry(0, 0) })
}

test "a warm drop drips clear of a sealed berry, however long its icicle is" {
  ice = full_coat() + on_limb(List.filled(each(0, 1, 9), :berry(0, 0)))
  journey = follow(577.0, 402.0, 3.0, ice: ice)
  expect journey.end == :landed and journey.at.x.is_near(565.0, 0.1)
}

test "an icicle leads a warm drop off the limb before it gets to the berry" {
  journey = follow(510.0, 365.0, 5.0, ice: on_limb(List.filled(3, :bark(14))))
  expect journey.end == :landed and journey.at.x.is_near(541.9, 3.0)
}

test "a drop that runs out of warmth on an icicle adds to it" {
  journey = follow(510.0, 360.0, 1.2, ice: on_limb(List.filled(9, :bark(13))))
  expect journey.end == :froze(Ice { branch: limb, seat: :bark(13) })
}

test "no drop falls through a twig, at any speed" {
  height = F64(each(0..12)) * 27.3
  expect follow(470.0, height, 0.0).end is :froze(_)
}

// Throws a cold drop to the right, under the limb.
fn throw_under_limb(ice: [Ice]) -> Journey {
  follow(440.0, 380.0, 0.0, ice: ice, velocity: xy(250.0, 0.0))
}

test "a drop that's thrown at an icicle is caught by it" {
  expect throw_under_limb([]).end == :landed
  expect throw_under_limb(on_limb(List.filled(8, :bark(8)))).end
    == :froze(Ice { branch: limb, seat: :bark(8) })
}

test "a warm drop bounces back off an icicle" {
  ice = on_limb(List.filled(8, :bark(8)))
  journey = follow(440.0, 380.0, 3.0, ice: ice, velocity: xy(250.0, 0.0))
  expect journey.end == :landed and journey.bounces > 0 and journey.at.x < 470.0
}

test "a drop falls when its branch snaps, whatever it was holding on to" {
  grown = signpost(limb_limit: 3)
  world = World { tree: grown, course: iced(grown, pile(limb, 8, 4)), ice: [] }
  motion = each(
    Motion.running(limb, 9.0, 50.0),
    :running(twig, 2.0, -50.0),
    :on_icicle(limb, 8, 0.5),
    :on_stalk(0, 1.0),
    :on_berry(0, 3.0),
    :under_berry(0, 0.0),
  )

  var drop = Drop { at: xy(565.0, 380.0), motion, warmth: 0.0 }, step = Step.moved
  while step == :moved { step = drop.advance(world) }
  expect step == :landed and drop.at.x == 565.0
}

test "an icicle at a fork leads off the water that comes down the twig" {
  // The twig leaves the limb at knot 4, where x = 426.3.
  journey = follow(436.0, 300.0, 1.9, ice: on_limb(List.filled(3, :bark(4))))
  expect journey.end == :landed and journey.at.x.is_near(426.3, 1.0)
}

test "water doesn't run past an icicle at the base of a limb" {
  grown = signpost(slope: -0.5)
  course = iced(grown, pile(limb, 0, 3))
  var drop = Drop { at: course.peg(limb, 2).at, motion: :running(limb, 2.0, 0.0), warmth: 3.0 }
  while drop.motion is :running(samples.limb, _, _) {
    expect drop.advance(World { tree: grown, course, ice: [] }) == :moved
  }

  expect (drop.motion is :on_icicle(samples.limb, 0, _)) == (course.peg(limb, 0).icicle > 0.0)
}

// The stretch of `branch` that a drop ran along in one tick, in knots, if it's still on the bark.
fn stretch_run(grown: Tree, branch: Size, from: F64, after: Motion) -> (F64, F64)? {
  :running(next, along, _) = after else return none
  to = if next == branch {
    along
  } else if grown.branches[next].parent == branch {
    F64(grown.branches[next].fork)
  } else {
    0.0
  }

  (min(from, to), max(from, to))
}

test "no running drop gets past an icicle of three drops, however it came there" (
  kind: Kind,
  seed: u16,
) {
  set_time_limit(120s)
  var rng = random.new(seed)
  grown = kind.grow()
  course = iced(grown, heaps(grown, edit rng))
  for _ in 0..40 {
    // A drop can cling anywhere along a link, and that includes right on a knot.
    start = rng.below(grown.branches.size)
    place = F64(rng.below(grown.branches[start].last_knot() * 4 + 1)) / 4.0
    speed = mix(-150.0, 150.0, rng.float())
    var drop = Drop { at: Vector {}, motion: :running(start, place, speed), warmth: 3.0 }
    while drop.motion is :running(branch, from, _) {
      if drop.advance(World { tree: grown, course, ice: [] }) != :moved { break }
      (low, high) = stretch_run(grown, branch, from, drop.motion) else break
      for knot, peg in course.boughs[branch].pegs {
        expect not (low <= F64(knot) <= high and peg.icicle > 0.0 and peg.pile >= 3)
      }
    }
  }
}
