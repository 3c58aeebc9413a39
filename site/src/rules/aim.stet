// Where the cloud is and how its rain slants, and the burst of drops that comes of that.
import json { Json }
import random
import ./drop { Drop, World }
import ./tree
import ./vector { Vector, mix, xy }

pub const burst_size = 10
pub const cloud_level = 62.0
pub const leftmost = 20
pub const rightmost = 740
pub const steepest = 40

pub type CloudX = Int where leftmost <= it <= rightmost

// In degrees from straight down. Above zero, the rain is thrown to the right.
pub type Slant = Int where -steepest <= it <= steepest

pub data Aim { x: CloudX = 380, slant: Slant = 0 }
pub Aim is Json

const throw_speed = 260.0
const cloud_mouth = 15.0

// The nearest aim that's allowed.
pub fn near(x: F64, slant: F64) -> Aim {
  Aim {
    x: x.round().to_int_clamped(leftmost, rightmost),
    slant: slant.round().to_int_clamped(-steepest, steepest),
  }
}

pub fn Aim.nudged(self, x: Int, slant: Int) -> Aim { near(F64(@x + x), F64(@slant + slant)) }

pub fn Aim.moved_to(self, x: F64) -> Aim { near(x, F64(@slant)) }

pub fn Aim.cloud(self) -> Vector { xy(F64(@x), cloud_level) }

fn Aim.velocity(self) -> Vector {
  angle = F64(@slant).to_radians()
  xy(angle.sin(), angle.cos()) * throw_speed
}

// The drops differ a little in place and warmth, but in the same way each night. So a burst that's
// taken back and released again does just what it did before.
pub fn Aim.drop(self, burst: Int, index: Int) -> Drop {
  var rng = random.stream(burst, index)
  Drop {
    at: @cloud() + xy(mix(-cloud_mouth, cloud_mouth, rng.float()), 0.0),
    motion: :flying(@velocity() + xy(mix(-10.0, 10.0, rng.float()), 0.0)),
    warmth: mix(0.6, 3.2, rng.float()),
  }
}

// The path of a drop from the middle of the cloud, up to the first branch that it touches.
pub data Sight { path: List<Vector>, branch: Size? }

pub fn Aim.trace(self, world: World) -> Sight {
  var scout = Drop { at: @cloud(), motion: :flying(@velocity()), warmth: 0.0 }
  var path = List<Vector>()
  while scout.motion is :flying(_) and scout.at.y < tree.ground_level {
    _ = scout.advance(world)
    path.push(scout.at)
  }

  Sight { path, branch: scout.support(world.tree) }
}
