// One tree's night, with a way back from each burst and each fresh start, and from each Undo.
import extra/undo
import ./aim { Aim }
import ./hint { Hint, Trial }
import ./night { Burst, Happening, Night }
import ./orchard { Kind }

const undo_limit = 1000

// What has come of asking for a hint, since the last move.
pub type Hinting = off | looking | shown(Hint) | no_way

// What Undo or Redo goes back to.
type Step { night: Night, is_hinted: Bool }

pub type Game {
  pub readonly kind: Kind,
  pub readonly night: Night,
  pub readonly is_hinted: Bool = false,
  pub readonly hinting: Hinting = :off,
  history: undo.History<Step>,
  // What each Undo took away, the latest last. The history's own redo goes a step at a time, and
  // one Undo can take several.
  undone: List<Step> = [],
}
  claim @history.max_steps > 0
  // A hint keeps its word for as long as it shows, and none is seen for free.
  claim if @hinting is :shown(it) { it.is_true_of(@night) and @is_hinted }
  // An answer is about a tree at rest, and no search outlasts a snap or the last berry.
  claim if @hinting is :shown(_) | :no_way { @night.is_still() }
  claim @hinting is :off or @night.takes_more_rain()

pub fn Game.new(kind: Kind) -> Game {
  claim result.kind == kind and result.night.bursts == 0 and not result.can_undo()
  claim not result.is_hinted and result.hinting is :off and not result.can_redo()

  Game { kind, night: Night(kind.grow()), history: undo.History<Step>.new(max_steps: undo_limit) }
}

// All that has to be kept of a night, to come back to it.
pub data Kept { log: List<Burst> = [], is_hinted: Bool = false }

pub fn Game.kept(self) -> Kept { Kept { log: @night.log, is_hinted: @is_hinted } }

// Plays a night again from its log, and lets the last drops freeze. If the cloud refuses one of the
// bursts, then it isn't this tree's log, and the tree is left bare.
pub fn Game.resume(kind: Kind, kept: Kept) -> Game {
  claim result.kind == kind and result.night.water.is_empty()
  claim result.is_hinted == kept.is_hinted and result.hinting is :off and not result.can_redo()

  // The night has all of the bursts, in order, or else none of them.
  claim result.night.bursts == 0 or result.night.log.map(it => it.aim) == kept.log.map(it => it.aim)
  claim if result.night.bursts > 0 { result.can_undo() == (result.night.outcome() != :won) }

  bare = Game { ..Game(kind), is_hinted: kept.is_hinted }
  var game = bare
  for burst in kept.log {
    for _ in 0..burst.pause {
      if game.night.is_still() { break }
      _ = game.tick()
    }

    if not game.release(burst.aim) { return bare }
  }

  game.settle()
  game
}

pub fn Game.tick(edit self) -> List<Happening> {
  claim @night.bursts == old @night.bursts and identical(@history, old @history)
  claim if (old @night).outcome() == :won { @night.outcome() == :won }
  claim @is_hinted == old @is_hinted and identical(@undone, old @undone)

  // Time ends a search only by a snap, or by sealing the last berry.
  claim if @night.takes_more_rain() { identical(@hinting, old @hinting) }

  if @night.is_still() { return [] }
  happenings = @night.tick()
  if @hinting is :looking and not @night.takes_more_rain() { @hinting = :off }
  happenings
}

// Leaves nothing under way: no drop in the air, and no search or hint.
pub fn Game.settle(edit self) {
  claim @night.water.is_empty() and @night.log == old @night.log
  claim @kind == old @kind and identical(@history, old @history) and identical(@undone, old @undone)
  claim @is_hinted == old @is_hinted and @hinting is :off

  @hinting = :off
  @night.settle()
}

pub fn Game.release(edit self, from: Aim) -> Bool {
  claim result == (old @night).can_release()
  claim if result {
    @night.bursts == old @night.bursts + 1
      and @can_undo()
      and @undone.is_empty()
      and @hinting is :off
  } else {
    identical(self, old self)
  }

  claim @is_hinted == old @is_hinted

  if not @night.can_release() { return false }
  @history.record(@step())
  @undone.clear()
  @hinting = :off
  @night.release(from)
}

fn Game.step(self) -> Step { Step { night: @night, is_hinted: @is_hinted } }

pub fn Game.can_undo(self) -> Bool {
  claim if @night.outcome() == :won { not result }

  @history.can_undo() and @night.outcome() != :won
}

// Carries on as if the last burst had never been released. Drops that were falling then may still
// have been too much for a branch, and if so their bursts are taken back too.
pub fn Game.undo(edit self) {
  // Undo stays on this tree, and stops once the sun rises.
  claim @kind == old @kind
  claim if (old @night).outcome() == :won { identical(self, old self) }

  // It leaves no drop falling, and only stops at a snap if there's nothing further back.
  claim if (old self).can_undo() { @night.water.is_empty() }
  claim if @night.outcome() == :lost { not @can_undo() }

  // It ends a search or a hint, but never takes back the price of one.
  claim if (old self).can_undo() { @hinting is :off }
  claim if old @is_hinted { @is_hinted }

  // Redo has the night that was taken away, on top of those that it had.
  claim if (old self).can_undo() {
    identical(@undone, old @undone + [(old self).step()])
      and @can_redo() == (@night.outcome() != :won)
  } else {
    identical(self, old self)
  }

  if not @can_undo() { return }
  @hinting = :off
  @undone.push(@step())
  var step = @step()
  while @history.undo(edit step) {
    step.night.settle()
    if step.is_hinted { @is_hinted = true }
    if step.night.outcome() != :lost { break }
  }

  @night = step.night
}

// An Undo can bring on the sunrise, and that ends the night as any other sunrise does.
pub fn Game.can_redo(self) -> Bool { not @undone.is_empty() and @night.outcome() != :won }

// Carries on as if the last Undo had never been pressed, and the rain had been left to freeze.
pub fn Game.redo(edit self) {
  // Redo stays on this tree, and stops once the sun rises.
  claim @kind == old @kind
  claim if old @undone.is_empty() or (old @night).outcome() == :won { identical(self, old self) }

  // It brings back the latest night that was taken away, with its mark, and leaves the others.
  claim if (old self).can_redo() and (old @undone).last() is some(latest) {
    identical(@night, left_to_freeze(latest.night))
      and (@is_hinted or not latest.is_hinted)
      and identical(@undone, (old @undone)[..old @undone.size - 1])
  }

  // It leaves no drop falling and no search or hint, and can be undone unless it wins.
  claim if (old self).can_redo() {
    @night.water.is_empty() and @hinting is :off and @can_undo() == (@night.outcome() != :won)
  }

  // It never takes a hinted game to an unhinted one with any ice, and has no price of its own.
  claim if old @is_hinted and not @is_hinted { @night.bursts == 0 }
  claim if @is_hinted { old @is_hinted or (old @undone).last()?.is_hinted == true }

  if not @can_redo() { return }
  step = @undone.pop() else panic("there's nothing to redo")
  @history.record(@step())
  @hinting = :off

  // A hint that was seen since the Undo keeps its price. But a bare tree is a Start over that's
  // being redone, and so another night, with a mark of its own.
  @is_hinted = step.is_hinted or (@is_hinted and step.night.bursts > 0)
  @night = step.night
  @night.settle()
}

spec fn left_to_freeze(night: Night) -> Night {
  var later = night
  later.settle()
  later
}

// How far the night has got, once it has begun or been hinted.
pub fn Game.progress(self) -> Text? {
  if not @can_start_over() { return none }
  if @is_hinted { "{@night.progress()} · hinted" } else { @night.progress() }
}

pub fn Game.can_start_over(self) -> Bool { @night.bursts > 0 or @is_hinted }

// Undo can reverse this, so that a slip of the finger doesn't cost an unfinished tree.
pub fn Game.start_over(edit self) {
  claim @kind == old @kind and @night.bursts == 0 and not @is_hinted

  // An unfinished night can be brought back, and a won night can't.
  claim if old @night.bursts > 0 or old @is_hinted {
    @can_undo() == ((old @night).outcome() != :won) and @hinting is :off
  }

  // It forgets all that there was to redo.
  claim if (old self).can_start_over() { @undone.is_empty() }

  // On a bare tree that's unhinted it forgets nothing, and adds no step to go back through.
  claim if old @night.bursts == 0 and not old @is_hinted { identical(self, old self) }

  if not @can_start_over() { return }
  if @night.outcome() == :won { @history.clear() } else { @history.record(@step()) }
  @undone.clear()
  @hinting = :off
  @is_hinted = false
  @night = Night(@kind.grow())
}

pub fn Game.ask_for_hint(edit self) {
  // Asking is free, and changes no ice, count or Undo step.
  claim identical(self, Game { ..old self, hinting: @hinting })

  // It's on offer while the cloud has more to give. Asking again does nothing.
  claim if old @hinting is :off and @night.takes_more_rain() {
    @hinting is :looking
  } else {
    identical(self, old self)
  }

  if @hinting is :off and @night.takes_more_rain() { @hinting = :looking }
}

// The search waits until every drop has frozen and the tree is at rest.
pub fn Game.is_ready_to_search(self) -> Bool { @hinting is :looking and @night.is_still() }

// Ends the search with the best of its trials.
pub fn Game.finish_search(edit self, trials: [Trial]) {
  // A search changes no ice, count or Undo step, nor anything that the next burst depends on.
  claim @kind == old @kind and identical(@night, old @night) and identical(@history, old @history)
  claim identical(@undone, old @undone)

  // One that was cut short shows nothing, and only a hint that's shown has a price.
  claim if (old self).is_ready_to_search() {
    @hinting is :shown(_) | :no_way
  } else {
    identical(self, old self)
  }

  claim @is_hinted == (old @is_hinted or @hinting is :shown(_))

  // The hint is the best trial. That's only refused if it turns out to be no use on this night.
  claim if (old self).is_ready_to_search() {
    match @hinting {
      :shown(it) => hint.best(trials)?.aim == it.aim
      else => if hint.best(trials) is some(best) { Hint.of(@night, best.aim) is none }
    }
  }

  if not @is_ready_to_search() { return }
  if hint.best(trials) is some(best) and Hint.of(@night, best.aim) is some(found) {
    @is_hinted = true
    @hinting = :shown(found)
  } else {
    @hinting = :no_way
  }
}

// Nothing calls this. It proves that in any game that shows a hint, the cloud takes that burst, and
// that once it has frozen it has iced just the sides shown and snapped nothing.
pub fn hint_keeps_its_word(game: Game) -> ProofOnly<Bool> {
  claim result

  :shown(promise) = game.hinting else return proof_only(true)
  var played = game
  is_released = played.release(promise.aim)
  played.settle()
  proof_only(
    is_released
      and played.night.burden.snapped.is_empty()
      and hint.are_newly_iced(promise.sides, game.night, played.night)
  )
}

// Nor does anything call this. It proves that in any game, Undo and then Redo leave the very night
// that letting the rain freeze would have, unless the Undo brings on the sunrise.
pub fn redo_reverses_undo(game: Game) -> ProofOnly<Bool> {
  claim result

  if not game.can_undo() { return proof_only(true) }
  var waited = game, redone = game
  waited.settle()
  redone.undo()
  if redone.night.outcome() == :won { return proof_only(true) }
  redone.redo()
  proof_only(identical(redone.night, waited.night) and identical(redone.undone, waited.undone))
}
