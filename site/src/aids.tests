import ./rules/orchard { Kind }
import ./rules/samples { limb, signpost }

fn texts(night: Night, x: aim.CloudX, shows_all: Bool = false) -> List<Text> {
  Aids(night, Aim { x }, shows_all, 11.0).tags.map(tag => tag.text).sorted()
}

fn pour(edit night: Night, x: aim.CloudX) {
  expect night.release(Aim { x })
  night.settle()
}

test "the first screen tags the twig under the cloud, and all that holds it up" {
  night = Night(Kind.crabapple.grow())
  expect texts(night, 380) == ["0/17", "0/21", "0/271", "0/44"]
  expect texts(night, 20) == []
}

test "with Limits on, a bare branch shows just its limit, and a loaded one its load too" {
  var night = Night(signpost(limb_limit: 30))
  pour(edit night, 500)
  load = night.burden.loads[limb]
  expect load > 0 and texts(night, 20, shows_all: true).has("200")
  expect texts(night, 20, shows_all: true) == ["{load}/30", "{load}/400", "200"].sorted()
}

test "sunrise clears away the guide and the tags, unless Limits is on" {
  var night = Night(signpost(limb_limit: 15))
  while night.outcome() == :playing { pour(edit night, 545) }
  expect night.outcome() == :won and Aids(night, Aim { x: 545 }, false, 11.0) == Aids {}
  expect texts(night, 545, shows_all: true).size == 3
}
