// Finds a place on each branch for its tag, where it hides no other tag and no berry.
import ./rules/coat
import ./rules/course { Peg }
import ./rules/night { Night }
import ./rules/strain { Gauge }
import ./rules/vector { Vector, xy }

pub data Area { center: Vector, size: Vector }
pub data Tag { gauge: Gauge, text: Text, area: Area }

// Only a load of nothing may be left unsaid.
pub spec fn Tag.spells_its_gauge(self) -> Bool {
  @text == "{@gauge.load}/{@gauge.limit}" or (@gauge.load == 0 and @text == "{@gauge.limit}")
}

fn Area.overlap(self, other: Area) -> F64 {
  reach = (@size + other.size) / 2.0
  gap = @center - other.center
  max(reach.x - gap.x.abs(), 0.0) * max(reach.y - gap.y.abs(), 0.0)
}

// `lettering` is the height of the text. In a crowd, a branch with no ice shows only its limit.
// `target` is where the rain will strike, which is kept in view too.
pub fn arrange(
  night: Night,
  gauges: [Gauge],
  lettering: F64,
  is_crowded: Bool,
  target: Vector? = none,
) -> List<Tag> {
  // Each gauge gets one tag, however many there are.
  claim result.map(tag => tag.gauge) == gauges
  claim every tag in result { tag.spells_its_gauge() }

  var taken = berry_areas(night), tags = List<Tag>()
  if target is some(center) { taken.push(Area { center, size: xy(16.0, 16.0) }) }
  for gauge in gauges {
    text = if is_crowded and gauge.load == 0 {
      "{gauge.limit}"
    } else {
      "{gauge.load}/{gauge.limit}"
    }

    size = xy(0.62 * F64(text.size) + 0.6, 1.35) * lettering
    choices = spots(night.course.boughs[gauge.branch].pegs).map(center => Area { center, size })
    area =
      choices.min_by(choice => taken.sum(other => choice.overlap(other))) else panic("no spots")
    taken.push(area)
    tags.push(Tag { gauge, text, area })
  }

  tags
}

fn berry_areas(night: Night) -> List<Area> {
  width = 2.0 * (coat.ring_radius + coat.bead_radius)
  List.filled_by(night.tree.berries.size, berry => Area {
    center: night.course.berry_center(night.tree, berry),
    size: xy(width, width),
  })
}

// The best spots come first. They're near the base, where a branch would snap.
fn spots(pegs: [Peg]) -> List<Vector> {
  favorite = min(pegs.size / 2, 5)
  (pegs[favorite..] + pegs[1..favorite].reversed()).map(peg => peg.at)
}
