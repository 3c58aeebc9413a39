// Grows a tree from a seed. Each shoot stops short of the wood that's already there, which leaves
// gaps for the rain to fall through.
import random { Rng }
import ./coat
import ./tree { Berry, Branch, Knot, Tree, link_length }
import ./vector { Vector, heading, mix, xy }

// The way that a kind of tree grows. Lengths are in links, and angles are in radians.
pub data Habit {
  height: Int,
  bare_trunk: Int,
  crown_width: F64,
  // How far the lowest limbs lean from upright.
  spread: F64,
  // How much a shoot turns toward the ground at each link. Below zero, it turns to the sky.
  droop: F64,
  crookedness: F64,
  // Scales every branch's limit.
  strength: F64,
}

const clearance = 24.0
const shortest_twig = 3
const highest_rank = 3

pub fn grow(habit: Habit, seed: Int, take berries: List<Berry>) -> Tree {
  var rng = random.new(seed)
  var branches: List<Branch> = [grow_trunk(habit, edit rng)]
  add_limbs(edit branches, habit, edit rng)

  // The list gets longer as this goes, so twigs get twigs of their own.
  var parent = 1
  while parent < branches.size {
    if branches[parent].rank < highest_rank { add_twigs(edit branches, parent, habit, edit rng) }
    parent += 1
  }

  thicken(edit branches, berries, habit.strength)
  Tree { branches, berries }
}

fn jitter(edit rng: Rng, size: F64) -> F64 { (rng.float() * 2.0 - 1.0) * size }

fn grow_trunk(habit: Habit, edit rng: Rng) -> Branch {
  var knots = List<Knot>(), at = tree.root, angle = jitter(edit rng, 0.1)
  for _ in 0..=habit.height {
    knots.push(Knot { at, angle })
    at += heading(angle) * link_length
    angle = angle * 0.9 + jitter(edit rng, habit.crookedness * 0.7)
  }

  Branch { parent: none, fork: 0, rank: 0, knots }
}

fn add_limbs(edit branches: List<Branch>, habit: Habit, edit rng: Rng) {
  var fork = habit.bare_trunk, side = if rng.chance(0.5) { 1.0 } else { -1.0 }
  while fork < habit.height - 2 {
    height = F64(fork - habit.bare_trunk) / F64(habit.height - habit.bare_trunk)
    turn = side * (mix(habit.spread, 0.55, height) + jitter(edit rng, 0.08))
    links = (habit.crown_width / 2.0 / link_length * mix(1.1, 0.4, height)).to_int_clamped()
    sprout(edit branches, Bud { parent: 0, fork, turn, links }, habit, edit rng)
    fork += 2 + rng.below(3)
    side = -side
  }
}

fn add_twigs(edit branches: List<Branch>, parent: Size, habit: Habit, edit rng: Rng) {
  tip = branches[parent].last_knot()
  var fork = 3 + tip / 7, side = if rng.chance(0.5) { 1.0 } else { -1.0 }
  while fork < tip - 1 {
    turn = side * (0.72 + jitter(edit rng, 0.14))
    links = 2 + (tip - fork) / 2 + rng.below(3)
    sprout(edit branches, Bud { parent, fork, turn, links }, habit, edit rng)
    fork += 2 + rng.below(3)
    side = -side
  }
}

type Bud { parent: Size, fork: Int, turn: F64, links: Int }

// Adds the bud's shoot to the tree, unless there's no room for it.
fn sprout(edit branches: List<Branch>, bud: Bud, habit: Habit, edit rng: Rng) {
  base = branches[bud.parent].knots[bud.fork]
  var knots = List<Knot>(), at = base.at, angle = base.angle + bud.turn
  for link in 0..=bud.links {
    // A shoot has to begin close to its parent, so the room that it needs starts small.
    room = min(F64(link) * 5.0, clearance)
    if not is_in_crown(at) or not is_clear(branches, at, room) { break }
    knots.push(Knot { at, angle })
    at += heading(angle) * link_length
    angle += habit.droop * angle.sin() + jitter(edit rng, habit.crookedness)
  }

  if knots.size <= shortest_twig { return }
  rank = branches[bud.parent].rank + 1
  branches.push(Branch { parent: bud.parent, fork: bud.fork, rank, knots })
}

// This leaves room for the cloud above, and for a bent limb below.
fn is_in_crown(at: Vector) -> Bool {
  35.0 < at.x < tree.scene_width - 35.0 and 135.0 < at.y < tree.ground_level - 115.0
}

fn is_clear(branches: [Branch], at: Vector, room: F64) -> Bool {
  branches.all(branch => branch.knots.all(knot => knot.at.distance_to(at) >= room))
}

// Wood is as thick and as strong as all that grows beyond it calls for. A branch is also made
// strong enough for the ice that its berries will need.
fn thicken(edit branches: List<Branch>, berries: [Berry], strength: F64) {
  var wood_at = branches.map(branch => List.filled(branch.knots.size, 1.0))
  var berries_on = List.filled_by(branches.size, i => berries.count(berry => berry.branch == i))
  for index in reverse 0..branches.size {
    edit branch = branches[index]
    var wood = 0.0
    for knot in reverse 0..branch.knots.size {
      wood += wood_at[index][knot]
      branch.knots[knot].radius = 0.45 + 0.42 * wood.pow(0.56)
    }

    // Ice only presses down on the trunk, where it levers at a limb.
    footing = if branch.parent is none { 2.0 } else { 1.0 }
    own_strength = ((8.0 + 1.1 * wood.pow(0.68)) * strength * footing).to_int_clamped(0, 999)
    branch.limit = own_strength + berries_on[index] * coat.sides
    if branch.parent is some(parent) {
      wood_at[parent][branch.fork] += wood
      berries_on[parent] += berries_on[index]
    }
  }
}
