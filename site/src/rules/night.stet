// One night's play on one tree. This keeps the account of the drops: drop.stet says where each
// goes, and only this file can turn one into ice.
import json { Json }
import ./aim { Aim, burst_size }
import ./burden { Burden, Ice, Verdict }
import ./coat
import ./course { Course }
import ./drop { Drop, Step, World }
import ./tree { Tree }
import ./vector { Vector }

const ticks_between_drops = 5

// A drop that's still water after 20 seconds is put on the ground. None has been seen to need it.
pub const lifespan = 20 * course.ticks_a_second

// A drop that hasn't frozen. It waits in the cloud for its first `delay` ticks.
pub data Water { drop: Drop, delay: Int, age: Int = 0 }

pub fn Water.place_in_burst(self) -> Int { @delay / ticks_between_drops }

// A burst as it was released. `pause` counts the ticks since the one before, until all was still.
pub data Burst { aim: Aim, pause: Size }
pub Burst is Json { is_saved = true }

// Something to see or hear.
pub type Happening =
  | bounced(at: Vector)
  | froze(at: Vector)
  | landed(at: Vector)
  | sealed(at: Vector)
  | snapped(at: Vector)

pub type Outcome = playing | won | lost

pub type Night {
  pub readonly tree: Frozen<Tree>,
  pub readonly burden: Burden,
  pub readonly course: Course,
  pub readonly bursts: Int = 0,
  pub readonly water: List<Water> = [],
  // How far across the scene each drop on the ground lies.
  pub readonly ground: List<F64> = [],
  // The rain falls the same way each time, so this is all that it takes to play the night again.
  pub readonly log: List<Burst> = [],
  pause: Size = 0,
}
  // No burst is missing from the log.
  claim @log.size == @bursts
  // Every drop that was released is counted once: as water, on the tree, or on the ground.
  claim @bursts * burst_size == @water.size + @burden.ice.size + @ground.size
  // No drop stays water for ever.
  claim every wet in @water { 0 <= wet.age < lifespan }
  // Weight is passed down the tree that's drawn, and is held against that tree's own limits.
  claim @burden.limbs.size == @tree.branches.size
  claim every index, branch in @tree.branches {
    @burden.limbs[index].parent == branch.parent and @burden.limbs[index].limit == branch.limit
  }
  // The ice on a berry weighs on the branch that it hangs from.
  claim every piece in @burden.ice { drop.is_well_seated(piece, @tree) }
  // The rain meets just the branches that haven't snapped.
  claim @course.boughs.size == @tree.branches.size
  claim every branch in 0..@tree.branches.size {
    @course.has_standing(branch) == @burden.is_standing(branch)
  }
  // The ice that shapes the course is the ice that's weighed.
  claim @course.is_piled_with(@burden.ice)

pub fn Night.new(take grown: Tree) -> Night {
  claim result.bursts == 0 and result.burden.snapped.is_empty()

  Night { burden: Burden(grown.limbs()), course: Course(grown), tree: Frozen.of(grown) }
}

pub fn Night.world(self) -> World { World { tree: @tree, course: @course, ice: @burden.ice } }

pub fn Night.is_sealed(self, berry: Int) -> Bool {
  claim result == coat.is_surrounded(@burden.ice, berry)

  coat.is_sealed(@burden.ice, berry)
}

spec fn Night.has_every_berry_surrounded(self) -> Bool {
  every berry in 0..@tree.berries.size { coat.is_surrounded(@burden.ice, berry) }
}

pub fn Night.sealed_count(self) -> Int {
  claim result
    == range_list(0, @tree.berries.size).count(berry => coat.is_surrounded(@burden.ice, berry))

  List.filled_by(@tree.berries.size, berry => berry).count(berry => @is_sealed(berry))
}

pub fn Night.is_glazed(self) -> Bool {
  claim result == @has_every_berry_surrounded()

  for berry in 0..@tree.berries.size {
    if not @is_sealed(berry) { return false }
  }

  true
}

// The sun waits for the last drop, since that one could still snap a limb.
pub fn Night.outcome(self) -> Outcome {
  claim (result == :lost) == (@burden.snapped.size > 0)
  claim (result == :won)
    == (@burden.snapped.is_empty() and @water.is_empty() and every berry in 0..@tree.berries.size {
      every side in 0..coat.sides {
        any piece in @burden.ice { piece.seat == :berry(berry, side) }
      }
    })

  if not @burden.snapped.is_empty() { return :lost }
  if @water.is_empty() and @is_glazed() { :won } else { :playing }
}

pub fn Night.progress(self) -> Text {
  if @outcome() == :lost { "Snapped" } else { "{@sealed_count()} of {@tree.berries.size} sealed" }
}

pub fn Night.is_pouring(self) -> Bool { @water.any(wet => wet.age < wet.delay) }

pub fn Night.is_still(self) -> Bool {
  // The page stops the clock on a still night, which mustn't leave a drop in the air.
  claim if result { @water.is_empty() }

  @water.is_empty() and @course.is_still
}

pub fn Night.takes_more_rain(self) -> Bool {
  claim result == (@burden.snapped.is_empty() and not @has_every_berry_surrounded())

  @burden.snapped.is_empty() and not @is_glazed()
}

pub fn Night.can_release(self) -> Bool {
  claim result == (@takes_more_rain() and every wet in @water { wet.age >= wet.delay })

  @takes_more_rain() and not @is_pouring()
}

pub fn Night.release(edit self, from: Aim) -> Bool {
  claim result == (old self).can_release()
  claim if result { @bursts == old @bursts + 1 } else { identical(self, old self) }
  claim identical(@burden, old @burden) and identical(@ground, old @ground)
  claim if result { @log == old @log + [Burst { aim: from, pause: old @pause }] }

  // One click too many can't spoil a night that's won, or that only waits for its last drops.
  claim if (old self).outcome() != :playing { not result }
  claim if (old self).has_every_berry_surrounded() { not result }

  if not @can_release() { return false }
  @water.append(List.filled_by(burst_size, index => Water {
    drop: from.drop(@bursts, index),
    delay: index * ticks_between_drops,
  }))

  @bursts += 1
  @log.push(Burst { aim: from, pause: @pause })
  @pause = 0
  true
}

// Moves everything on by one tick.
pub fn Night.tick(edit self) -> List<Happening> {
  claim @bursts == old @bursts and @log == old @log

  // No drop turns back into water, and every drop that's left is older than it was.
  claim @water.size <= old @water.size and @ground.size >= old @ground.size
  claim every wet in @water {
    any before in old @water { wet.age == before.age + 1 }
  }

  // Only a snap takes ice off the tree, and a snap is never forgotten.
  claim @burden.snapped.size >= old @burden.snapped.size
  claim if @burden.snapped.is_empty() {
    @burden.ice.size >= old @burden.ice.size
      and every index, piece in old @burden.ice { @burden.ice[index] == piece }
  }

  // Once a night is won or lost, it stays so.
  claim if (old self).outcome() != :playing { @outcome() == (old self).outcome() }

  if not @is_still() { @pause += 1 }

  // The account doesn't balance until the loop is over, so the loop uses fields and not methods.
  var happenings = List<Happening>(), still_wet = List<Water>()
  for done, wet in @water {
    invariant still_wet.size + @burden.ice.size + @ground.size
      == done + old @burden.ice.size + old @ground.size

    var moved = wet.drop
    step = if wet.age < wet.delay {
      Step.moved
    } else {
      moved.advance(World { tree: @tree, course: @course, ice: @burden.ice })
    }

    if step is :froze(piece) and @burden.is_standing(piece.branch) {
      verdict = @burden.add(piece)
      @course.refreeze(@tree, @burden)
      happenings.push(
        announce(World { tree: @tree, course: @course, ice: @burden.ice }, piece, verdict)
      )
      if verdict is :snapped(_, shed) {
        @ground.append(shed.map(it => @course.locate(@tree, it).x))
      }
    } else if step == :landed or wet.age + 1 == lifespan {
      @ground.push(moved.at.x)
      happenings.push(:landed(moved.at))
    } else {
      still_wet.push(Water { drop: moved, delay: wet.delay, age: wet.age + 1 })
      if step == :bounced { happenings.push(:bounced(moved.at)) }
    }
  }

  @water = still_wet
  @course.sway(@tree, @burden)
  happenings
}

// What's seen when `piece` has just been added to the tree.
fn announce(world: World, piece: Ice, verdict: Verdict) -> Happening {
  if verdict is :snapped(branch, _) { return :snapped(world.course.peg(branch, 0).at) }

  // A sealed berry has one drop to a side, and any more only lengthen its icicle.
  if piece.seat is :berry(berry, _) and coat.drops_on(world.ice, berry) == coat.sides {
    return :sealed(world.course.berry_center(world.tree, berry))
  }

  :froze(world.course.locate(world.tree, piece))
}

// Lets every drop freeze, all at once.
pub fn Night.settle(edit self) {
  claim @bursts == old @bursts and @log == old @log

  // Every drop ends frozen, on the tree or on the ground.
  claim @water.is_empty() and @burden.ice.size + @ground.size == @bursts * burst_size

  for ticks in 0..lifespan {
    invariant @bursts == old @bursts and every wet in @water { wet.age >= ticks }

    if @is_still() { return }
    _ = @tick()
  }
}
