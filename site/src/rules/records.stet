// The fewest bursts in which each tree has been glazed, and the stars that earns.
import json { Json }
import ./orchard { Kind }

pub type Stars = Int where 1 <= it <= 3

pub fn stars(kind: Kind, bursts: Int) -> Stars {
  claim (result == 3) == (bursts <= kind.par)
  claim (result == 1) == (bursts * 2 > kind.par * 3)

  if bursts <= kind.par { 3 } else if bursts <= kind.par * 3 / 2 { 2 } else { 1 }
}

// The keys are the names of kinds, so that a record outlasts a change in their order.
pub data Records { fewest_bursts: Map<Text, Int> = Map() }
pub Records is Json

pub fn Records.best(self, kind: Kind) -> Int? { @fewest_bursts.get(kind.name) }

pub fn Records.add(edit self, kind: Kind, bursts: Int) {
  claim @best(kind) == min(bursts, (old self).best(kind) else bursts)

  // One tree's score earns nothing on another.
  claim every other in Kind.all { other == kind or @best(other) == (old self).best(other) }

  // No record is ever lost or made worse.
  claim every name, before in old @fewest_bursts {
    @fewest_bursts.get(name) is some(now) and now <= before
  }

  @fewest_bursts[kind.name] = min(bursts, @best(kind) else bursts)
}

// The tree to open the page on.
pub fn Records.first_unglazed(self) -> Kind {
  Kind.all.first_where(kind => @best(kind) is none) else :crabapple
}

expect [4, 6, 7, 9, 10].map(bursts => Int(stars(:crabapple, bursts))) == [3, 3, 2, 2, 1]
