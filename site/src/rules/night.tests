import ./orchard { Kind }
import ./samples { limb, signpost }

// Runs until all is still, and returns what happened.
fn watch(edit night: Night) -> List<Happening> {
  var seen = List<Happening>()
  while not night.is_still() { seen.append(night.tick()) }
  seen
}

fn pour(edit night: Night, x: aim.CloudX) -> List<Happening> {
  expect night.release(Aim { x })
  watch(edit night)
}

test "a burst that misses the tree ends on the ground, under the cloud" {
  var night = Night(signpost())
  seen = pour(edit night, 100)
  expect seen.size == 10 and seen.all(it => it is :landed(_))
  expect night.ground.size == 10 and night.ground.all(x => 70.0 < x < 130.0)
}

test "the cloud has to empty before it can release again" {
  var night = Night(signpost())
  expect night.release(Aim {}) and not night.release(Aim {})
  for _ in 0..45 { _ = night.tick() }
  expect night.release(Aim {}) and night.water.size == 20
}

test "a berry is announced once, and the night is won when the last drop has frozen" {
  var night = Night(signpost()), seen = List<Happening>()
  while night.outcome() == :playing and night.bursts < 20 { seen.append(pour(edit night, 545)) }
  expect night.outcome() == :won and night.sealed_count() == 1
  expect seen.count(it => it is :sealed(_)) == 1
  expect not night.release(Aim {})
}

test "no more rain is taken once the last berry is sealed, though drops are still falling" {
  var night = Night(signpost())
  while not night.is_glazed() {
    _ = night.release(Aim { x: 545 })
    _ = night.tick()
  }

  while night.is_pouring() { _ = night.tick() }
  expect night.outcome() == :playing and not night.water.is_empty()
  expect not night.release(Aim {})
}

test "the ice that a burst leaves bends the limb, and hangs from it" {
  var night = Night(signpost(limb_limit: 20))
  before = night.course.peg(limb, 20).at
  _ = pour(edit night, 430)
  expect night.course.peg(limb, 20).at.y > before.y + 5.0
  expect night.course.boughs[limb].pegs.any(peg => peg.icicle > 0.0)
}

test "a limb that snaps drops all of its ice on the ground" {
  var night = Night(signpost(limb_limit: 4)), seen = List<Happening>()
  while night.outcome() == :playing and night.bursts < 20 { seen.append(pour(edit night, 500)) }
  expect night.burden.snapped == [limb] and seen.count(it => it is :snapped(_)) == 1
  expect night.burden.ice.is_empty() and night.ground.size == night.bursts * 10
  expect night.ground.all(x => x > 380.0)
}

test "the guide ends where the rain first strikes" {
  night = Night(signpost())
  end = Aim { x: 500 }.trace(night.world()).path.last() else panic("no path")

  expect [500, 100].map(x => Aim { x }.trace(night.world()).branch) == [limb, none]

  // The limb starts at (380, 340), and falls 0.277 for each unit across.
  expect end.x == 500.0 and end.y.is_near(373.2 - 5.0, 4.0)
  expect Aim { x: 100, slant: 10 }.trace(night.world()).path.last() is some(at) and at.x > 140.0
}

type Pause = Int where 45 <= it <= 300

test "overlapping bursts freeze well within their lifespan" (
  kind: Kind,
  bursts: [(Aim, Pause); 4],
) {
  set_time_limit(120s)
  var night = Night(kind.grow())
  for (from, pause) in bursts {
    _ = night.release(from)
    for _ in 0..pause { _ = night.tick() }
  }

  while not night.is_still() {
    _ = night.tick()
    expect night.water.all(wet => wet.age < lifespan / 2 and wet.drop.at.x.is_finite())
  }

  expect night.burden.ice.size + night.ground.size == night.bursts * 10
}
