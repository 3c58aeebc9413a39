// One tree's night, with a way back from each burst and each fresh start.
import extra/undo
import ./aim { Aim }
import ./night { Burst, Happening, Night }
import ./orchard { Kind }

const undo_limit = 1000

pub type Game { pub readonly kind: Kind, pub readonly night: Night, history: undo.History<Night> }
  claim @history.max_steps > 0

pub fn Game.new(kind: Kind) -> Game {
  claim result.kind == kind and result.night.bursts == 0 and not result.can_undo()

  Game { kind, night: Night(kind.grow()), history: undo.History<Night>.new(max_steps: undo_limit) }
}

// Plays a night again from its log, and lets the last drops freeze. If the cloud refuses one of the
// bursts, then it isn't this tree's log, and the tree is left bare.
pub fn Game.resume(kind: Kind, log: [Burst]) -> Game {
  claim result.kind == kind and result.night.water.is_empty()

  // The night has all of the bursts, in order, or else none of them.
  claim result.night.bursts == 0 or result.night.log.map(it => it.aim) == log.map(it => it.aim)
  claim if result.night.bursts > 0 { result.can_undo() == (result.night.outcome() != :won) }

  var game = Game(kind)
  for burst in log {
    for _ in 0..burst.pause {
      if game.night.is_still() { break }
      _ = game.tick()
    }

    if not game.release(burst.aim) { return Game(kind) }
  }

  game.settle()
  game
}

pub fn Game.tick(edit self) -> List<Happening> {
  claim @night.bursts == old @night.bursts and identical(@history, old @history)
  claim if (old @night).outcome() == :won { @night.outcome() == :won }

  @night.tick()
}

pub fn Game.settle(edit self) {
  claim @night.water.is_empty() and @night.log == old @night.log
  claim @kind == old @kind and identical(@history, old @history)

  @night.settle()
}

pub fn Game.release(edit self, from: Aim) -> Bool {
  claim result == (old @night).can_release()
  claim if result {
    @night.bursts == old @night.bursts + 1 and @can_undo()
  } else {
    identical(self, old self)
  }

  if not @night.can_release() { return false }
  @history.record(@night)
  @night.release(from)
}

pub fn Game.can_undo(self) -> Bool {
  claim if @night.outcome() == :won { not result }

  @history.can_undo() and @night.outcome() != :won
}

// Carries on as if the last burst had never been released. Drops that were falling then may still
// have been too much for a branch, and if so their bursts are taken back too.
pub fn Game.undo(edit self) {
  // Undo stays on this tree, and stops once the sun rises.
  claim @kind == old @kind
  claim if (old @night).outcome() == :won { identical(self, old self) }

  // It leaves no drop falling, and only stops at a snap if there's nothing further back.
  claim if (old self).can_undo() { @night.water.is_empty() }
  claim if @night.outcome() == :lost { not @can_undo() }

  if not @can_undo() { return }
  while @history.undo(edit @night) {
    @night.settle()
    if @night.outcome() != :lost { break }
  }
}

// Undo can reverse this, so that a slip of the finger doesn't cost an unfinished tree.
pub fn Game.start_over(edit self) {
  claim @kind == old @kind and @night.bursts == 0

  // An unfinished night can be brought back, and a won night can't.
  claim if old @night.bursts > 0 { @can_undo() == ((old @night).outcome() != :won) }

  // On a bare tree it forgets nothing, and adds no step to go back through.
  claim if old @night.bursts == 0 { identical(@history, old @history) }

  if @night.bursts > 0 {
    if @night.outcome() == :won { @history.clear() } else { @history.record(@night) }
  }

  @night = Night(@kind.grow())
}
