import ./orchard { Kind }

fn crabapple_after(xs: [aim.CloudX]) -> Night {
  var night = Night(Kind.crabapple.grow())
  for x in xs { night = after(night, Aim { x }) }
  night
}

// The answer as the ticket writes it, such as "690/-18 for 4".
fn spell(found: Trial?) -> Text {
  if found is some(it) { "{it.aim.x}/{it.aim.slant} for {it.gain}" } else { "none" }
}

fn search(night: Night) -> Trial? { best(try_aims(night, aims)) }

fn counts(night: Night) -> (Int, Int) { (night.burden.ice.size, night.ground.size) }

test "the search tries 365 aims, from one edge of the scene to the other" {
  expect aims.size == 365 and Set.of(aims).size == 365
  expect aims.all(it => it.x % 10 == 0 and [0, 18, 36].has(it.slant.abs()))
}

test "ties go to the gentler slant, then the leftmost cloud, then the leftward slant" {
  ranked = [(740, 36, 3), (700, 0, 2), (20, -18, 2), (20, 18, 2), (30, -18, 2), (20, -36, 2)].map(
    ((x, slant, gain)) => Trial { aim: Aim { x, slant }, gain }
  )
  for first in 0..ranked.size {
    expect best(ranked[first..]) == ranked[first]
      and best(ranked[first..].reversed()) == ranked[first]
  }

  expect best([]) is none and best([Trial { aim: Aim {}, gain: 0 }]) is none
}

test "hints alone glaze every tree" {
  set_time_limit(300s)
  (kind, bursts, first_hints) = each(
    (Kind.crabapple, 4, "110/0 for 6, 450/0 for 6, 690/-18 for 4, 700/-18 for 2,"),
    (:rowan, 4, "60/0 for 6,"),
    (:winterberry, 6, "650/0 for 8,"),
    (:hawthorn, 6, "650/0 for 6,"),
    (:cherry, 9, "30/0 for 6,"),
    (:elder, 9, "240/18 for 7,"),
  )
  var night = Night(kind.grow()), hints = ""
  while night.outcome() == :playing {
    found = search(night) else panic("no hint after {hints}")
    hints.add("{spell(found)}, ")
    night = after(night, found.aim)
  }

  expect night.outcome() == :won and night.bursts == bursts and hints.starts_with(first_hints)
}

test "a burst that would seal the last berry but snap a branch is passed over" {
  set_time_limit(120s)
  night = crabapple_after([452, 117] + List.filled(9, 520))
  expect counts(night) == (80, 30)
  greedy = after(night, Aim { x: 640, slant: -18 })
  expect greedy.is_glazed() and greedy.outcome() == :lost
  expect spell(search(night)) == "440/18 for 1"
  later = after(night, Aim { x: 440, slant: 18 })
  expect later.outcome() == :playing and counts(later) == (85, 35)
}

test "the search finds nothing if no burst safely ices a side" {
  set_time_limit(120s)
  stuck = crabapple_after([452, 117] + List.filled(8, 580))
  expect counts(stuck) == (97, 3) and search(stuck) is none
  expect spell(search(crabapple_after([452, 117] + List.filled(7, 580)))) == "500/18 for 4"
}
