// How one drop moves: it falls, bounces, clings, runs and drips, until its warmth is gone.
import ./burden { Ice }
import ./coat
import ./contact { Contact, drop_radius }
import ./course { Course, Peg, tick_seconds }
import ./tree { Tree, link_length }
import ./vector { Vector, heading, mix, xy }

const gravity = 620.0

// At this speed a drop moves less than its own width in a tick, so it can't jump over a twig.
const top_speed = 400.0

// A drop bounces if its speed into a surface, times its warmth, is more than the surface's grip.
// So a slushy drop sticks at once, and ice is harder to hold on to than bark.
const bark_grip = 330.0
const ice_grip = 260.0
const bounciness = 0.45
const skid = 0.75
const running_drag = 2.4

// Warmth is the seconds that a drop can run on bark. It's spent at these rates elsewhere.
const air_chill = 0.12
const icicle_chill = 1.4
const standing_chill = 3.0
const bounce_chill = 0.1

// An icicle of this many drops leads the water off its twig.
const spout_size = 3
const icicle_speed = 100.0

// This is in knots.
const stalk_reach = 1.3
const stalk_speed = 90.0
const sides_a_second = 7.0

pub type Motion =
  | flying(velocity: Vector)
  | running(branch: Size, along: F64, speed: F64)
  | on_icicle(branch: Size, knot: Int, depth: F64)
  | on_stalk(berry: Int, depth: F64)
  | on_berry(berry: Int, side: F64)
  | under_berry(berry: Int, depth: F64)

pub data Drop { at: Vector, motion: Motion, warmth: F64 }

// What a tick did to a drop. The last two are the end of it as water.
pub type Step = moved | bounced | froze(Ice) | landed

// All that a drop can meet.
pub data World { tree: read Tree, course: read Course, ice: [Ice] }

// Ice on a berry is on one of its sides, and belongs to the branch that the berry hangs from.
pub spec fn is_well_seated(piece: Ice, grown: Tree) -> Bool {
  if piece.seat is :berry(berry, side) {
    grown.berries.get(berry)?.branch == piece.branch and 0 <= side < coat.sides
  } else {
    true
  }
}

pub fn Drop.advance(edit self, world: World) -> Step {
  claim if result is :froze(piece) { is_well_seated(piece, world.tree) }

  if @support(world.tree) is some(branch) and not world.course.boughs[branch].is_standing() {
    @motion = :flying(Vector {})
  }

  match @motion {
    :flying(velocity) => @fly(world, velocity)
    :running(branch, along, speed) => @run(world, branch, along, speed)
    :on_icicle(branch, knot, depth) => @slide_down_icicle(world, branch, knot, depth)
    :on_stalk(berry, depth) => @slide_down_stalk(world, berry, depth)
    :on_berry(berry, side) => @creep(world, berry, side)
    :under_berry(berry, depth) => @slide_off_berry(world, berry, depth)
  }
}

// The branch that's holding this drop up.
pub fn Drop.support(self, grown: Tree) -> Size? {
  match @motion {
    :flying(_) => none
    :running(branch, _, _) | :on_icicle(branch, _, _) => branch
    :on_stalk(berry, _) | :on_berry(berry, _) | :under_berry(berry, _) =>
      grown.berries[berry].branch
  }
}

fn Drop.fly(edit self, world: World, last_velocity: Vector) -> Step {
  velocity = xy(last_velocity.x, min(last_velocity.y + gravity * tick_seconds, top_speed))
  @at += velocity * tick_seconds
  @motion = :flying(velocity)
  @warmth -= air_chill * tick_seconds
  if @at.y >= tree.ground_level { return :landed }

  touch = contact.find(world.course, world.tree, world.ice, @at, velocity) else return :moved
  if touch.surface is :bark(branch, along) and thirsty_stalk(world, branch, along) is some(berry) {
    @motion = :on_stalk(berry, 0.0)
    return :moved
  }

  impact = -velocity.along(touch.normal)
  if impact * @warmth > grip(world, touch) {
    @at += touch.normal * touch.overlap
    @motion =
      :flying((velocity + touch.normal * impact) * skid + touch.normal * impact * bounciness)
    @warmth -= bounce_chill
    return :bounced
  }

  @motion = cling(world, touch, @at, velocity)
  :moved
}

// The berry whose stalk is near enough to draw in a drop on this bark. A sealed one draws none.
fn thirsty_stalk(world: World, branch: Size, along: F64) -> Int? {
  for index, berry in world.tree.berries {
    is_near = berry.branch == branch and (F64(berry.knot) - along).abs() < stalk_reach
    if is_near and not coat.is_sealed(world.ice, index) { return index }
  }

  none
}

// A berry with a bare side catches every drop that touches it.
fn grip(world: World, touch: Contact) -> F64 {
  match touch.surface {
    :berry(berry) => if coat.is_sealed(world.ice, berry) { ice_grip } else { F64.infinity() }
    else => if touch.is_icy { ice_grip } else { bark_grip }
  }
}

fn cling(world: World, touch: Contact, at: Vector, velocity: Vector) -> Motion {
  match touch.surface {
    :bark(branch, along) => {
      outward = heading(world.course.peg(branch, along.to_int_clamped()).angle)
      :running(branch, along, velocity.along(outward) * 0.5)
    }
    :icicle(branch, knot, depth) => :on_icicle(branch, knot, depth)
    :berry(berry) =>
      :on_berry(berry, coat.side_facing(at - world.course.berry_center(world.tree, berry)))
    :berry_icicle(berry, depth) => :under_berry(berry, depth)
  }
}

// A positive speed is toward the tip.
fn Drop.run(edit self, world: World, branch: Size, from: F64, last_speed: F64) -> Step {
  pegs = world.course.boughs[branch].pegs
  link = from.to_int_clamped(0, pegs.size - 2)
  pull = gravity * heading(pegs[link].angle).y
  speed = last_speed + (pull - last_speed * running_drag) * tick_seconds
  along = from + speed * tick_seconds / link_length
  @at = on_bark(pegs[link], pegs[link + 1], along - F64(link))
  @motion = :running(branch, along, speed)
  @warmth -= tick_seconds * (if speed.abs() < 8.0 { standing_chill } else { 1.0 })

  if thirsty_stalk(world, branch, along) is some(berry) {
    @motion = :on_stalk(berry, 0.0)
    return :moved
  }

  if @warmth <= 0.0 {
    knot = along.round().to_int_clamped(0, pegs.size - 1)
    return :froze(Ice { branch, seat: :bark(biggest_pile_near(pegs, knot)) })
  }

  if along < 0.0 { return @leave_base(world.tree, branch) }

  // A drop that has just come off a twig starts right on a knot, which counts as passing it.
  furthest = max(along, from).floor()
  if furthest >= min(along, from) { @pass_knot(world, branch, furthest.to_int_clamped(), speed) }
  :moved
}

// A drop hangs on the lower side of the wood.
fn on_bark(from: Peg, to: Peg, share: F64) -> Vector {
  side = heading(from.angle).turned_right()
  radius = mix(from.outer_radius(), to.outer_radius(), share)
  from.at.toward(to.at, share) + side * (side.y * 3.0).clamp(-1.0, 1.0) * radius
}

// A drop that freezes beside an icicle joins it, so that icicles grow long and not crowded.
fn biggest_pile_near(pegs: [Peg], knot: Int) -> Int {
  var best = knot
  for near in max(knot - 1, 0)..min(knot + 2, pegs.size) {
    if pegs[near].icicle > 0.0 and pegs[near].pile > pegs[best].pile { best = near }
  }

  best
}

fn Drop.leave_base(edit self, grown: Tree, branch: Size) -> Step {
  parent = grown.branches[branch].parent else return :landed
  @motion = :running(parent, F64(grown.branches[branch].fork), 0.0)
  :moved
}

// At a knot, a drop is led off by an icicle, the tip, or a twig that falls more steeply.
fn Drop.pass_knot(edit self, world: World, branch: Size, knot: Int, speed: F64) {
  peg = world.course.peg(branch, knot)
  velocity = heading(peg.angle) * speed
  if peg.icicle > 0.0 and peg.pile >= spout_size {
    @motion = :on_icicle(branch, knot, 0.0)
  } else if knot == world.tree.branches[branch].last_knot() and speed > 0.0 {
    @drip(peg.at + xy(0.0, peg.outer_radius()), velocity * 0.5)
  } else if steeper_twig(world, branch, knot, velocity.direction().y) is some(twig) {
    @motion = :running(twig, 0.0, speed.abs() * 0.5)
  }
}

fn steeper_twig(world: World, branch: Size, knot: Int, slope: F64) -> Size? {
  claim if result is some(twig) { world.course.has_standing(twig) }

  twig = try world.tree.branches.find_where(it => it.parent == branch and it.fork == knot)
  is_steeper = heading(world.course.peg(twig, 0).angle).y > max(slope, 0.0)
  if is_steeper and world.course.boughs[twig].is_standing() { twig } else { none }
}

fn Drop.drip(edit self, from: Vector, velocity: Vector) {
  @at = from + xy(0.0, drop_radius)
  @motion = :flying(velocity)
}

fn Drop.slide_down_icicle(edit self, world: World, branch: Size, knot: Int, from: F64) -> Step {
  peg = world.course.peg(branch, knot)
  depth = from + icicle_speed * tick_seconds / peg.at.distance_to(peg.icicle_tip())
  @at = peg.at.toward(peg.icicle_tip(), depth)
  @motion = :on_icicle(branch, knot, depth)
  @warmth -= icicle_chill * tick_seconds
  if depth < 1.0 { return :moved }
  if @warmth <= 0.0 { return :froze(Ice { branch, seat: :bark(knot) }) }
  @drip(peg.icicle_tip(), xy(0.0, 20.0))
  :moved
}

fn Drop.slide_down_stalk(edit self, world: World, berry: Int, from: F64) -> Step {
  length = tree.stalk_length - coat.ring_radius
  depth = from + stalk_speed * tick_seconds
  on_stalk = world.course.berry_center(world.tree, berry) + xy(0.0, depth - tree.stalk_length)
  @at = @at.toward(on_stalk, 0.25)
  @motion = if depth < length {
    :on_stalk(berry, depth)
  } else {
    :on_berry(berry, F64(coat.sides / 2))
  }

  :moved
}

// A drop creeps round to the nearest bare side and freezes there. If there's none, it goes
// underneath.
fn Drop.creep(edit self, world: World, berry: Int, from: F64) -> Step {
  center = world.course.berry_center(world.tree, berry)
  here = from.round().to_int_clamped().floor_mod(coat.sides)
  bare_side = coat.nearest_bare_side(world.ice, berry, here)
  goal = bare_side else 0
  half_turn = F64(coat.sides) / 2.0
  gap = (F64(goal) - from + half_turn).floor_mod(F64(coat.sides)) - half_turn
  stride = sides_a_second * tick_seconds
  @warmth -= icicle_chill * tick_seconds

  if gap.abs() > stride {
    side = from + stride * gap.sign()
    @at = center + coat.offset(side)
    @motion = :on_berry(berry, side)
  } else if bare_side is not none {
    return :froze(Ice { branch: world.tree.berries[berry].branch, seat: :berry(berry, goal) })
  } else {
    @motion = :under_berry(berry, 0.0)
  }

  :moved
}

// A drop drips from the lowest ice on a sealed berry, or adds to it if it's too cold for that.
fn Drop.slide_off_berry(edit self, world: World, berry: Int, from: F64) -> Step {
  length = coat.icicle_length(world.ice, berry)
  depth = min(from + icicle_speed * tick_seconds, length)
  @at = world.course.berry_center(world.tree, berry) + coat.below_shell(depth)
  @motion = :under_berry(berry, depth)
  @warmth -= icicle_chill * tick_seconds
  if depth < length { return :moved }
  if @warmth <= 0.0 {
    return :froze(Ice { branch: world.tree.berries[berry].branch, seat: :berry(berry, 0) })
  }

  @drip(copy @at, xy(0.0, 20.0))
  :moved
}
