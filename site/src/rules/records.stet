// The fewest bursts in which each tree has been glazed, the stars that earns, and the trees that
// were glazed with hints.
import json { Json }
import ./game { Game }
import ./orchard { Kind }

pub type Stars = Int where 1 <= it <= 3

pub fn stars(kind: Kind, bursts: Int) -> Stars {
  claim (result == 3) == (bursts <= kind.par)
  claim (result == 1) == (bursts * 2 > kind.par * 3)

  if bursts <= kind.par { 3 } else if bursts <= kind.par * 3 / 2 { 2 } else { 1 }
}

pub const hinted_stars: Stars = 1

pub fn stars_for(won: Game) -> Stars {
  claim result == if won.is_hinted { 1 } else { stars(won.kind, won.night.bursts) }

  if won.is_hinted { hinted_stars } else { stars(won.kind, won.night.bursts) }
}

// Trees go by the names of their kinds, so that a record outlasts a change in their order.
pub data Records { fewest_bursts: Map<Text, Int> = Map(), glazed_with_hints: List<Text> = [] }
pub Records is Json

pub fn Records.best(self, kind: Kind) -> Int? { @fewest_bursts.get(kind.name) }

pub fn Records.is_glazed(self, kind: Kind) -> Bool {
  @best(kind) is not none or @glazed_with_hints.has(kind.name)
}

pub fn Records.add(edit self, won: Game) {
  // A hinted night never sets or changes a best score, but its tree counts as glazed.
  claim if won.is_hinted {
    identical(@fewest_bursts, old @fewest_bursts)
  } else {
    @best(won.kind) == min(won.night.bursts, (old self).best(won.kind) else won.night.bursts)
  }

  claim @is_glazed(won.kind)

  // One tree's win earns nothing on another, and costs it nothing.
  claim every other in Kind.all {
    other == won.kind
      or (@best(other) == (old self).best(other)
        and @is_glazed(other) == (old self).is_glazed(other))
  }

  // No record is ever lost or made worse.
  claim every name, before in old @fewest_bursts {
    @fewest_bursts.get(name) is some(now) and now <= before
  }

  (kind, bursts) = (won.kind, won.night.bursts)
  if not won.is_hinted {
    @fewest_bursts[kind.name] = min(bursts, @best(kind) else bursts)
  } else if not @is_glazed(kind) {
    @glazed_with_hints.push(kind.name)
  }
}

// The tree to open the page on.
pub fn Records.first_unglazed(self) -> Kind {
  Kind.all.first_where(kind => not @is_glazed(kind)) else :crabapple
}

expect [4, 6, 7, 9, 10].map(bursts => Int(stars(:crabapple, bursts))) == [3, 3, 2, 2, 1]
