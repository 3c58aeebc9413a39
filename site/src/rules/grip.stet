// Aiming with a pointer that's held down. Up among the clouds it carries the cloud along, and
// lower down it slants the rain.
import ./aim { Aim }
import ./vector { Vector }

const sky_depth = 120.0

// A click wobbles a little, which shouldn't slant the rain.
const slack = 8.0

// At this rate the rain's path stays close to the pointer, halfway down the tree.
const units_a_degree = 4.3

// `anchor` is the aim before any slanting, and `from` is where the pointer was then.
pub data Grip { pointer: Int, anchor: Aim, from: F64 }

pub fn Grip.new(pointer: Int, at: Vector, before: Aim) -> Grip {
  Grip { pointer, anchor: before.moved_to(at.x), from: at.x }
}

pub fn Grip.drag(edit self, to: Vector) -> Aim {
  if to.y < sky_depth { self = Grip(@pointer, to, @anchor) }
  pull = to.x - @from
  beyond_slack = pull - pull.clamp(-slack, slack)
  aim.near(F64(@anchor.x), F64(@anchor.slant) + beyond_slack / units_a_degree)
}

test "a drag over the tree slants the rain, and one across the sky moves the cloud" {
  var grip = Grip(1, vector.xy(200.0, 400.0), Aim {})
  expect grip.drag(vector.xy(207.0, 400.0)) == Aim { x: 200, slant: 0 }
  expect grip.drag(vector.xy(149.0, 400.0)) == Aim { x: 200, slant: -10 }
  expect grip.drag(vector.xy(900.0, 400.0)) == Aim { x: 200, slant: 40 }
  expect grip.drag(vector.xy(900.0, 60.0)) == Aim { x: 740, slant: 0 }
}
