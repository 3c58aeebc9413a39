// A night on one tree, with a way back from each burst.
import extra/undo
import ./aim { Aim }
import ./night { Happening, Night }
import ./orchard { Kind }

pub type Game { pub readonly kind: Kind, pub readonly night: Night, history: undo.History<Night> }

pub fn Game.new(kind: Kind) -> Game {
  Game { kind, night: Night(kind.grow()), history: undo.History<Night>.new() }
}

pub fn Game.tick(edit self) -> List<Happening> { @night.tick() }

pub fn Game.release(edit self, from: Aim) -> Bool {
  if not @night.can_release() { return false }
  @history.record(@night)
  @night.release(from)
}

pub fn Game.can_undo(self) -> Bool { @history.can_undo() and @night.outcome() != :won }

// Carries on as if the last burst had never been released. Drops that were falling then may still
// have been too much for a branch, and if so their bursts are taken back too.
pub fn Game.undo(edit self) {
  if not @can_undo() { return }
  while @history.undo(edit @night) {
    @night.settle()
    if @night.outcome() != :lost { return }
  }
}

// Undo can reverse this, so that a slip of the finger doesn't cost an unfinished tree.
pub fn Game.start_over(edit self) {
  if @night.bursts == 0 { return }
  if @night.outcome() == :won { @history.clear() } else { @history.record(@night) }
  @night = Night(@kind.grow())
}
