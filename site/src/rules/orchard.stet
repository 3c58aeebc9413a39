// The trees that can be played, from the easiest to the hardest.
import ./growth { Habit }
import ./tree { Berry, Tree }

// Par is the number of bursts that earns three stars.
pub table Kind | title: Str       | par: Int | seed: Int {
  crabapple    | "Crabapple"      | 6        | 151
  rowan        | "Rowan"          | 8        | 52
  winterberry  | "Winterberry"    | 11       | 50
  hawthorn     | "Hawthorn"       | 12       | 190
  cherry       | "Weeping cherry" | 16       | 94
  elder        | "Old red elder"  | 18       | 158
}

// Each berry's branch and knot. They were picked by playing, so a change to a tree's seed or habit
// calls for new ones.
table berries_of(kind: Kind) -> List<(Size, Int)> {
  :crabapple   => [(22, 4), (33, 2), (40, 3)]
  :rowan       => [(18, 6), (50, 2), (6, 13), (2, 18)]
  :winterberry => [(2, 22), (6, 13), (7, 9), (1, 19), (3, 24)]
  :hawthorn    => [(11, 5), (5, 19), (38, 3), (4, 22)]
  :cherry      => [(21, 7), (6, 12), (9, 8), (24, 10), (14, 4)]
  :elder       => [(1, 23), (3, 25), (37, 2), (7, 3), (51, 6), (4, 20)]
}

pub fn Kind.hint(self) -> Str {
  match self {
    :crabapple =>
      "Seal every berry in ice, without snapping a branch. Click or tap above one to rain on it."
    :rowan =>
      "Some berries are sheltered. Hold and drag sideways to slant the rain in under the twigs."
    :winterberry =>
      "Water runs down these limbs like gutters. Rain uphill from a berry, and let it come."
    :hawthorn => "A thicket of thorns. Look for the gaps, and undo any burst that goes astray."
    :cherry => "Here the water runs outward, and drips from the tips. Watch where it falls."
    :elder => "Old and brittle, with its berries deep inside. Every drop that misses is weight."
  }
}

fn Kind.habit(self) -> Habit {
  match self {
    :crabapple => Habit {
      height: 33,
      bare_trunk: 12,
      crown_width: 560.0,
      spread: 1.15,
      droop: 0.012,
      crookedness: 0.13,
      strength: 1.6,
    }
    :rowan => Habit {
      height: 44,
      bare_trunk: 12,
      crown_width: 600.0,
      spread: 1.15,
      droop: -0.012,
      crookedness: 0.08,
      strength: 1.4,
    }
    :winterberry => Habit {
      height: 42,
      bare_trunk: 9,
      crown_width: 740.0,
      spread: 1.0,
      droop: 0.0,
      crookedness: 0.12,
      strength: 1.3,
    }
    :hawthorn => Habit {
      height: 37,
      bare_trunk: 13,
      crown_width: 680.0,
      spread: 1.3,
      droop: 0.005,
      crookedness: 0.24,
      strength: 1.35,
    }
    :cherry => Habit {
      height: 43,
      bare_trunk: 19,
      crown_width: 760.0,
      spread: 0.85,
      droop: 0.075,
      crookedness: 0.08,
      strength: 1.3,
    }
    :elder => Habit {
      height: 45,
      bare_trunk: 13,
      crown_width: 740.0,
      spread: 1.25,
      droop: 0.015,
      crookedness: 0.18,
      strength: 1.25,
    }
  }
}

pub fn Kind.grow(self) -> Tree {
  berries = berries_of(self).map(((branch, knot)) => Berry { branch, knot })
  growth.grow(@habit(), @seed, berries)
}

pub fn Kind.berry_count(self) -> Int { berries_of(self).size }

pub fn Kind.next(self) -> Kind? { Kind.all.get(Int(self) + 1) }
