// Finds a place for each branch's tag, where it hides no other tag and no berry.
import ./area { Area, are_apart }
import ./rules/coat
import ./rules/course { Peg }
import ./rules/night { Night }
import ./rules/strain { Gauge }
import ./rules/tree { scene_height, scene_width }
import ./rules/vector { Vector, xy }

// `anchor` is the point of the branch that the tag sits on, or that a line ties it to.
pub data Tag { gauge: Gauge, text: Text, area: Area, anchor: Vector }

// Only a load of nothing may be left unsaid.
pub spec fn Tag.spells_its_gauge(self) -> Bool {
  @text == "{@gauge.load}/{@gauge.limit}" or (@gauge.load == 0 and @text == "{@gauge.limit}")
}

// Where a line from the anchor meets the tag's rounded edge, unless the tag is over its anchor.
pub fn Tag.line_end(self) -> Vector? {
  radius = F64(@area.height) / 2.0
  center = @area.center()
  reach = F64(@area.width) / 2.0 - radius
  core = xy(center.x + (@anchor.x - center.x).clamp(-reach.abs(), reach.abs()), center.y)
  if core.distance_to(@anchor) <= radius { return none }
  core + (@anchor - core).direction() * radius
}

pub spec fn none_overlap(tags: [Tag]) -> Bool {
  every later in 0..tags.size {
    every earlier in 0..later { are_apart(tags[earlier].area, tags[later].area) }
  }
}

// Tags keep to the part of the scene that's below the cloud.
const sky_depth = 70

const room = Area {
  left: 0,
  top: sky_depth,
  width: scene_width.to_int_clamped(),
  height: scene_height.to_int_clamped() - sky_depth,
}

// `lettering` is the height of the text. In a crowd, a branch with no ice shows only its limit.
// `target` is where the rain will strike, which is kept in view too.
pub fn arrange(
  night: Night,
  gauges: [Gauge],
  lettering: F64,
  is_crowded: Bool,
  target: Vector? = none,
) -> List<Tag> {
  // Each gauge gets one tag, however many there are.
  claim is_permutation(result.map(tag => tag.gauge), gauges)
  claim every tag in result { tag.spells_its_gauge() }

  // No tag covers any part of another.
  claim none_overlap(result)

  var taken = berry_areas(night), tags = List<Tag>()
  if target is some(center) { taken.push(area.around(center, 16, 16)) }

  // Warnings choose first and bare branches last, and a short twig goes before a long one.
  queue = gauges.sorted_by(
    it => (-Int(it.level()), it.load == 0, night.course.boughs[it.branch].pegs.size)
  )
  for done, gauge in queue {
    invariant tags.map(tag => tag.gauge) == queue[..done]
    invariant none_overlap(tags) and every tag in tags { taken.has(tag.area) }

    text = if is_crowded and gauge.load == 0 {
      "{gauge.limit}"
    } else {
      "{gauge.load}/{gauge.limit}"
    }

    width = ((0.62 * F64(text.size) + 0.6) * lettering).round().to_int_clamped(1, 9999)
    height = (1.35 * lettering).round().to_int_clamped(1, 9999)
    places = spots(night.course.boughs[gauge.branch].pegs)
    found = find_room(taken, places, width, height)
    anchor = places.min_by(at => at.distance_to(found.center())) else panic("no spots")
    taken.push(found)
    tags.push(Tag { gauge, text, area: found, anchor })
  }

  tags
}

// A tag goes on its branch if it can, and otherwise as close by as there's room.
fn find_room(taken: [Area], places: [Vector], width: Int, height: Int) -> Area {
  claim result.width == width and result.height == height
  claim every other in taken { are_apart(other, result) }

  on_branch = places.map(at => area.around(at, width, height))
  for choice in on_branch {
    if is_free(choice, taken) { return choice }
  }

  step = height / 3 + 1
  for (x, y) in nearby {
    for spot in on_branch {
      choice = spot.moved(x * step, y * step)
      if is_free(choice, taken) { return choice }
    }
  }

  // Further out, a coarser search from one spot keeps a crowded frame quick.
  home = on_branch[0]
  for (x, y) in outward {
    choice = home.moved(2 * x * step, 2 * y * step)
    if is_free(choice, taken) { return choice }
  }

  // In a window that's too small to hold every tag, the rest are stacked underneath.
  Area { ..home, top: taken.map(other => other.bottom()).max() else home.top }
}

const nearby: List<(Int, Int)> = steps_within(2)
const outward: List<(Int, Int)> = steps_within(24)

// The points of a square grid that are round the origin, with the nearest first.
fn steps_within(radius: Int) -> List<(Int, Int)> {
  var steps = List<(Int, Int)>()
  for y in -radius..=radius {
    for x in -radius..=radius {
      if 0 < x * x + y * y <= radius * radius { steps.push((x, y)) }
    }
  }

  steps.sorted_by(((x, y)) => x * x + y * y)
}

fn is_free(choice: Area, taken: [Area]) -> Bool {
  choice.is_within(room) and not taken.any(other => other.covers_some_of(choice))
}

fn berry_areas(night: Night) -> List<Area> {
  width = (2.0 * coat.shell_radius).to_int_clamped()
  List.filled_by(
    night.tree.berries.size,
    berry => area.around(night.course.berry_center(night.tree, berry), width, width),
  )
}

// The best spots come first. They're near the base, where a branch would snap.
fn spots(pegs: [Peg]) -> List<Vector> {
  favorite = min(pegs.size / 2, 5)
  (pegs[favorite..] + pegs[1..favorite].reversed()).map(peg => peg.at)
}
