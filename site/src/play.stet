// The game in progress, and all that a player can do to it.
import ./rules/aim { Aim }
import ./rules/course { tick_seconds }
import ./rules/grip { Grip }
import ./rules/night { Night }
import ./rules/orchard { Kind }
import ./rules/vector { Vector }

pub var kind = Kind.crabapple
pub var night = Night(Kind.crabapple.grow())
pub var aim = Aim {}
pub var shows_all_limits = false

var grip: Grip? = none

// The rain moves in whole ticks, so that it falls the same way on every screen.
var unspent_seconds = 0.0

pub fn start(next: Kind) {
  drop_grip()
  @kind = next
  @night = Night(next.grow())
}

pub fn advance(seconds: F64) {
  if @night.is_still() { return }
  @unspent_seconds += seconds
  while @unspent_seconds >= tick_seconds {
    @unspent_seconds -= tick_seconds
    _ = @night.tick()
  }
}

pub fn release() { _ = @night.release(@aim) }

pub fn toggle_limits() { @shows_all_limits = not @shows_all_limits }

pub fn nudge(x: Int, slant: Int) { @aim = @aim.nudged(x, slant) }

// The first pointer to come down has the cloud until it lets go.
pub fn grab(pointer: Int, at: Vector) {
  if @grip is not none { return }
  held = Grip(pointer, at, @aim)
  @aim = held.anchor
  @grip = held
}

pub fn point(pointer: Int, at: Vector) {
  if edit @grip is some(held) {
    if held.pointer == pointer { @aim = held.drag(at) }
  } else {
    @aim = @aim.moved_to(at.x)
  }
}

pub fn let_go(pointer: Int) {
  if @grip?.pointer != pointer { return }
  release()
  drop_grip()
}

// Ends a drag, and straightens the rain again.
pub fn drop_grip() {
  if @grip.take() is some(held) { @aim = held.anchor }
}

// A button that's let go over another window is never reported.
task drop_grip_on_blur {
  loop {
    await Window.wait_for(["blur"])
    drop_grip()
  }
}
