// The games that are waiting on other trees. They're held here so that Undo still reaches as far
// on coming back, and so that a night needn't be played again each time that it's looked at.
import ./game { Game, Kept }
import ./orchard { Kind }

pub type Grove { pub readonly games: Map<Kind, Game> }
  // Each game waits under its own tree, with no drop in the air and no search or hint.
  claim every kind, waiting in @games {
    waiting.kind == kind and waiting.night.water.is_empty() and waiting.hinting is :off
  }

pub fn Grove.new() -> Grove { Grove { games: Map() } }

pub fn Grove.leave(edit self, take left: Game) {
  claim @games.get(left.kind) is some(waiting) and waiting.kept() == left.kept()

  // Leaving one tree changes no other.
  claim every kind, other in old @games {
    kind == left.kind or (@games.get(kind) is some(now) and identical(now, other))
  }

  var waiting = left
  waiting.settle()
  @games[waiting.kind] = waiting
}

// What's `kept` has the last word, since sunrise or another tab may have changed it.
pub fn Grove.catch_up(edit self, kind: Kind, kept: Kept) {
  claim @games.get(kind) is some(waiting)
    and (waiting.night.bursts == 0
      or waiting.night.log.map(it => it.aim) == kept.log.map(it => it.aim))
    and waiting.is_hinted == kept.is_hinted

  // A game is untouched if it's on another tree, or if it's the one that's kept.
  claim every tree, before in old @games {
    if tree != kind or before.kept() == kept {
      @games.get(tree) is some(now) and identical(now, before)
    }
  }

  if @games.get(kind) is some(waiting) and waiting.kept() == kept { return }
  @games[kind] = Game.resume(kind, kept)
}
