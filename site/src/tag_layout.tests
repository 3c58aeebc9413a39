import ./rules/orchard { Kind }
import ./rules/strain

test "with every limit shown, no tag covers much of another" {
  night = Night(each(Kind.all).grow())
  tags = arrange(night, strain.shown(night.burden, none, true), 11.0, true)
  expect tags.map(tag => tag.text) == night.tree.branches.map(branch => "{branch.limit}")
  for index, tag in tags {
    room = tag.area.size.x * tag.area.size.y
    expect tags[..index].all(other => tag.area.overlap(other.area) < room * 0.15)
  }
}

test "a tag gives the load and then the limit" {
  tags = arrange(Night(Kind.rowan.grow()), [Gauge { branch: 1, load: 7, limit: 14 }], 11.0, false)
  expect tags.map(tag => (tag.text, tag.gauge.level())) == [("7/14", :critical)]
}

test "a tag moves along its branch to keep the rain's target in view" {
  night = Night(Kind.rowan.grow())
  gauges = [strain.gauge(night.burden, 1)]
  usual = arrange(night, gauges, 11.0, false)[0].area.center
  expect arrange(night, gauges, 11.0, false, target: usual)[0].area.center.distance_to(usual) > 20.0
}
