// The search for a good burst. Each aim is tried on a copy of the night, by the rain's own rules.
import ./aim { Aim }
import ./coat
import ./night { Night }
import ./trails { Trails }
import ./vector { Vector }

const slants: List<aim.Slant> = [-36, -18, 0, 18, 36]
const spacing = 10

// The aims that a search tries.
pub const aims: List<Aim> = every_aim()

fn every_aim() -> List<Aim> {
  var all = List<Aim>()
  for x in aim.leftmost..=aim.rightmost by spacing {
    for slant in slants { all.push(Aim { x, slant }) }
  }

  all
}

// One side of one berry.
pub data Side { berry: Int, side: Int }

// The night as it will be once this burst has been left to freeze.
pub fn after(night: Night, from: Aim) -> Night {
  var future = night
  _ = future.release(from)
  future.settle()
  future
}

spec fn Side.is_newly_iced(self, before: Night, later: Night) -> Bool {
  0 <= @berry < before.tree.berries.size
    and 0 <= @side < coat.sides
    and not before.burden.ice.any(piece => piece.seat == :berry(@berry, @side))
    and later.burden.ice.any(piece => piece.seat == :berry(@berry, @side))
}

spec fn has_no_repeats(sides: [Side]) -> Bool {
  every later in 0..sides.size {
    every earlier in 0..later { sides[earlier] != sides[later] }
  }
}

// Whether `sides` lists just those that are bare `before` and iced `later`, each of them once.
pub spec fn are_newly_iced(sides: [Side], before: Night, later: Night) -> Bool {
  has_no_repeats(sides) and every it: Side { sides.has(it) == it.is_newly_iced(before, later) }
}

// The bare sides that this burst would ice, or none if it would snap something.
fn sides_iced(night: Night, from: Aim) -> List<Side>? {
  claim match result {
    some(sides) => after(night, from).burden.snapped.is_empty()
      and are_newly_iced(sides, night, after(night, from))
    none => not after(night, from).burden.snapped.is_empty()
  }

  future = after(night, from)
  if not future.burden.snapped.is_empty() { return none }
  var sides = List<Side>()
  for berry in 0..night.tree.berries.size {
    for side in 0..coat.sides {
      invariant has_no_repeats(sides)
      invariant every it: Side {
        is_done = it.berry < berry or (it.berry == berry and it.side < side)
        sides.has(it) == (is_done and it.is_newly_iced(night, future))
      }

      was_bare = not coat.is_covered(night.burden.ice, berry, side)
      if was_bare and coat.is_covered(future.burden.ice, berry, side) {
        sides.push(Side { berry, side })
      }
    }
  }

  sides
}

// `gain` counts the bare sides that the aim ices, and is 0 if it snaps something.
pub data Trial { aim: Aim, gain: Size }

pub fn try_aims(night: Night, batch: [Aim]) -> List<Trial> {
  batch.map(from => Trial { aim: from, gain: sides_iced(night, from)?.size else 0 })
}

spec fn Trial.beats(self, other: Trial) -> Bool {
  if @gain != other.gain { return @gain > other.gain }
  if @aim.slant.abs() != other.aim.slant.abs() { return @aim.slant.abs() < other.aim.slant.abs() }
  if @aim.x != other.aim.x { return @aim.x < other.aim.x }
  @aim.slant < other.aim.slant
}

// Ties go to the gentler slant, then the leftmost cloud, then the leftward slant. So the order of
// the trials doesn't matter.
pub fn best(trials: [Trial]) -> Trial? {
  claim match result {
    some(it) => trials.has(it)
      and it.gain > 0
      and every other in trials { other == it or it.beats(other) }
    none => every it in trials { it.gain == 0 }
  }

  useful = trials.filter(it => it.gain > 0)
  useful.min_by(it => (-it.gain, it.aim.slant.abs(), it.aim.x, it.aim.slant))
}

// A burst to suggest, with the sides that it will ice and the path of each of its drops.
pub data Hint { aim: Aim, sides: List<Side>, paths: List<List<Vector>> }

// Whether this burst, left to freeze, ices just these sides and snaps nothing.
pub spec fn Hint.is_true_of(self, night: Night) -> Bool {
  after(night, @aim).burden.snapped.is_empty() and are_newly_iced(@sides, night, after(night, @aim))
}

// The aim is tried afresh, so a hint is true even if the search was of some other night.
pub fn Hint.of(night: Night, from: Aim) -> Hint? {
  claim if result is some(it) {
    it.aim == from and it.is_true_of(night) and it.sides.size > 0
  }

  claim (result is none) == ((sides_iced(night, from)?.size else 0) == 0)

  sides = try sides_iced(night, from)
  if sides.is_empty() { return none }
  Hint { aim: from, sides, paths: paths_of(night, from) }
}

fn paths_of(night: Night, from: Aim) -> List<List<Vector>> {
  var future = night
  if not future.release(from) { return [] }
  var trails = Trails.of_last_burst(future)
  while not future.water.is_empty() {
    _ = future.tick()
    trails.follow(future)
  }

  trails.paths
}
