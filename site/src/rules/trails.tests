import ./aim { Aim }
import ./orchard { Kind }
import ./tree { ground_level }

fn watch(edit night: Night, edit trails: Trails) {
  while not night.is_still() {
    _ = night.tick()
    trails.follow(night)
  }
}

fn ends(trails: Trails) -> List<Vector> { trails.paths.filter_map(path => path.last()) }

test "each drop's path runs unbroken from the cloud to where it froze" (kind: Kind, from: Aim) {
  var night = Night(kind.grow())
  expect night.release(from)
  var trails = Trails.of_last_burst(night), resting_places = List<Vector>()
  while not night.water.is_empty() {
    for happening in night.tick() {
      if happening is :froze(at) | :landed(at) | :sealed(at) { resting_places.push(at) }
    }

    trails.follow(night)
  }

  expect trails.paths.size == 10
    and trails.paths.all(path => path[0].distance_to(from.cloud()) <= 15.0)

  // Ice is placed at a knot, which may be the next one along, or at the root of an icicle.
  for end in ends(trails) {
    expect resting_places.any(at => (at.x - end.x).abs() < 25.0 and -25.0 < end.y - at.y < 75.0)
  }

  for path in trails.paths {
    for point in 1..path.size { expect path[point].distance_to(path[point - 1]) < 35.0 }
  }
}

test "the drops of an earlier burst leave no trail, though they're still falling" {
  var night = Night(Kind.crabapple.grow())
  expect night.release(Aim { x: 740 })
  for _ in 0..45 { _ = night.tick() }
  expect night.release(Aim { x: 20 })
  var trails = Trails.of_last_burst(night)
  watch(edit night, edit trails)
  expect trails.paths.all(path => path.all(at => at.x < 60.0))
  expect ends(trails).count(end => end.y.is_near(ground_level, 4.0)) == 10
}
