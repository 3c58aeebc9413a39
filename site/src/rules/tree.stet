// The shape of a tree before any ice has bent it. A branch is a chain of equal links, and the
// joints between them are its knots. Knot 0 is where it leaves its parent.
import ./burden { Limb, Limbs }
import ./vector { Vector, xy }

pub const scene_width = 760.0
pub const scene_height = 740.0
pub const ground_level = 700.0
pub const root = xy(scene_width / 2.0, ground_level)
pub const link_length = 12.0

// `angle` is the heading of the link that leaves this knot.
pub data Knot { at: Vector, angle: F64, radius: F64 = 1.0 }

// `fork` is the knot of the parent that this grows from. The trunk has rank 0, its limbs have
// rank 1, and so on.
pub data Branch { parent: Size?, fork: Int, rank: Int, knots: List<Knot>, limit: Size = 0 }

// A berry hangs by a stalk from a knot.
pub data Berry { branch: Size, knot: Int }

pub data Tree { branches: List<Branch>, berries: List<Berry> }

pub const berry_radius = 8.0
pub const stalk_length = 22.0

pub fn Branch.last_knot(self) -> Int { @knots.size - 1 }

pub fn Branch.noun(self) -> Str {
  match @rank {
    0 => "trunk"
    1 => "limb"
    else => "twig"
  }
}

// Icicles and berries can only hang from wood that's closer to level than to upright.
pub fn Knot.is_level(self) -> Bool { @angle.sin().abs() > 0.6 }

pub fn Tree.limbs(self) -> Limbs {
  claim result.size == @branches.size
  claim every index, branch in @branches {
    result[index].parent == branch.parent and result[index].limit == branch.limit
  }

  limbs = @branches.map(branch => Limb { parent: branch.parent, limit: branch.limit })
  Limbs.of(limbs) else panic("a branch comes before its parent")
}
