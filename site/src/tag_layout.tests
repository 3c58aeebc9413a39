import ./rules/aim { Aim }
import ./rules/orchard { Kind }
import ./rules/strain

// stage.tests checks that the page never needs larger lettering than this on each phone.
pub table Phone | width: Int | height: Int | lettering: F64 {
  large         | 390        | 844         | 19.5
  small         | 360        | 640         | 23.1
  smallest      | 320        | 568         | 31.0
}

// The first is a desktop's.
fn each_lettering() -> F64 { each([11.0] + Phone.all.map(phone => phone.lettering)) }

// A tree part of the way through a night, with rain scattered all over it.
fn showered(kind: Kind, bursts: Int) -> Night {
  var night = Night(kind.grow())
  for burst in 0..bursts {
    expect night.release(Aim { x: 100 + burst * 131 % 560 })
    night.settle()
  }

  night
}

// How far a point is outside a tag's box, or 0 if it's inside.
fn gap(box: Area, at: Vector) -> F64 {
  x = max(F64(box.left) - at.x, at.x - F64(box.left + box.width))
  y = max(F64(box.top) - at.y, at.y - F64(box.top + box.height))
  xy(max(x, 0.0), max(y, 0.0)).length()
}

fn shared_room(a: Area, b: Area) -> Int {
  across = min(a.left + a.width, b.left + b.width) - max(a.left, b.left)
  down = min(a.top + a.height, b.top + b.height) - max(a.top, b.top)
  max(across, 0) * max(down, 0)
}

// Lays out the tags for this place of the cloud, and expects that each can be read.
fn readable_tags(night: Night, x: aim.CloudX, lettering: F64, shows_all: Bool) -> List<Tag> {
  sight = Aim { x }.trace(night.world())
  target = sight.path.last() else panic("no path")
  gauges = strain.shown(night.burden, sight.branch, shows_all)
  tags = arrange(night, gauges, lettering, shows_all, target: target)
  for index, tag in tags {
    box = tag.area
    expect tags[..index].all(other => shared_room(box, other.area) == 0)
    expect F64(box.height) > lettering and F64(box.width) > 0.6 * lettering * F64(tag.text.size)

    // The scene is 760 by 740, and the cloud comes down to 66.
    expect 0 <= box.left <= 760 - box.width and 66 < box.top <= 740 - box.height
    expect night.course.boughs[tag.gauge.branch].pegs[1..].any(peg => peg.at == tag.anchor)
    expect gap(box, tag.line_end() else tag.anchor) < 0.001
    expect gap(box, target) > 7.0
    for berry in 0..night.tree.berries.size {
      expect gap(box, night.course.berry_center(night.tree, berry)) > 13.0
    }
  }

  tags
}

test "wherever the cloud is, each tag can be read, and is close to its branch" {
  set_time_limit(120s)
  night = showered(each(Kind.all), each(0, 16))
  lettering = each_lettering()
  for x in 20..=740 by 8 {
    tags = readable_tags(night, x, lettering, false)
    expect tags.all(tag => gap(tag.area, tag.anchor) < 2.5 * lettering)
  }
}

test "with Limits on, each tag can be read, on a bare tree and on an icy one" {
  set_time_limit(120s)
  night = showered(each(Kind.all), each(0, 16))
  lettering = each_lettering()
  for x in 20..=740 by 90 {
    expect readable_tags(night, x, lettering, true).size == night.tree.branches.size
  }
}

test "on a desktop, each limit of a bare tree sits on its own branch" {
  night = Night(each(Kind.all).grow())
  tags = readable_tags(night, 20, 11.0, true).sorted_by(tag => tag.gauge.branch)
  expect tags.map(tag => tag.text) == night.tree.branches.map(branch => "{branch.limit}")
  expect tags.all(tag => tag.line_end() is none)
}

test "in a window that's too small for every tag, a warning keeps its place" {
  night = Night(Kind.elder.grow())
  var gauges = strain.shown(night.burden, none, true)
  gauges[1].load = gauges[1].limit
  tags = arrange(night, gauges, 100.0, true)
  expect tags.size == gauges.size and tags.any(tag => tag.area.top > 740)
  expect tags.any(tag => tag.gauge.branch == 1 and tag.area.top + tag.area.height <= 740)
}

test "a tag gives the load and then the limit" {
  tags = arrange(Night(Kind.rowan.grow()), [Gauge { branch: 1, load: 7, limit: 14 }], 11.0, false)
  expect tags.map(tag => (tag.text, tag.gauge.level())) == [("7/14", :critical)]
}

test "a tag moves along its branch to keep the rain's target in view" {
  night = Night(Kind.rowan.grow())
  gauges = [strain.gauge(night.burden, 1)]
  usual = arrange(night, gauges, 11.0, false)[0].area.center()
  moved = arrange(night, gauges, 11.0, false, target: usual)[0].area.center()
  expect moved.distance_to(usual) > 20.0
}
