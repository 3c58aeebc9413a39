// The trees that can be played, from the easiest to the hardest.
import ./growth { Habit }
import ./tree { Tree }

pub table Kind | title: Str       | berries: Int | seed: Int {
  crabapple    | "Crabapple"      | 3            | 1
  rowan        | "Rowan"          | 4            | 2
  hawthorn     | "Hawthorn"       | 4            | 3
  winterberry  | "Winterberry"    | 5            | 4
  cherry       | "Weeping cherry" | 5            | 5
  elder        | "Old red elder"  | 6            | 6
}

fn Kind.habit(self) -> Habit {
  match self {
    :crabapple => Habit {
      height: 33,
      bare_trunk: 12,
      crown_width: 560.0,
      spread: 1.15,
      droop: 0.012,
      crookedness: 0.13,
      strength: 1.6,
    }
    :rowan => Habit {
      height: 44,
      bare_trunk: 12,
      crown_width: 600.0,
      spread: 1.15,
      droop: -0.012,
      crookedness: 0.08,
      strength: 1.4,
    }
    :hawthorn => Habit {
      height: 37,
      bare_trunk: 13,
      crown_width: 680.0,
      spread: 1.3,
      droop: 0.005,
      crookedness: 0.24,
      strength: 1.25,
    }
    :winterberry => Habit {
      height: 42,
      bare_trunk: 9,
      crown_width: 740.0,
      spread: 1.0,
      droop: 0.0,
      crookedness: 0.12,
      strength: 1.1,
    }
    :cherry => Habit {
      height: 43,
      bare_trunk: 19,
      crown_width: 760.0,
      spread: 0.85,
      droop: 0.075,
      crookedness: 0.08,
      strength: 1.1,
    }
    :elder => Habit {
      height: 45,
      bare_trunk: 13,
      crown_width: 740.0,
      spread: 1.25,
      droop: 0.015,
      crookedness: 0.18,
      strength: 1.0,
    }
  }
}

pub fn Kind.grow(self) -> Tree { growth.grow(@habit(), @seed, @berries) }

pub fn Kind.next(self) -> Kind? { Kind.all.get(Int(self) + 1) }
