// A rectangle of the scene. Its edges are whole numbers, so that proofs about them are exact.
import ./rules/vector { Vector, xy }

pub data Area { left: Int, top: Int, width: Int, height: Int }

pub fn around(center: Vector, width: Int, height: Int) -> Area {
  claim result.width == width and result.height == height

  Area { left: whole(center.x) - width / 2, top: whole(center.y) - height / 2, width, height }
}

fn whole(x: F64) -> Int { x.round().to_int_clamped(-1_000_000, 1_000_000) }

pub fn Area.right(self) -> Int { @left + @width }
pub fn Area.bottom(self) -> Int { @top + @height }

pub fn Area.center(self) -> Vector {
  xy(F64(@left) + F64(@width) / 2.0, F64(@top) + F64(@height) / 2.0)
}

pub fn Area.moved(self, x: Int, y: Int) -> Area { Area { ..self, left: @left + x, top: @top + y } }

// Whether one lies wholly to the left of the other, or wholly above it.
pub spec fn are_apart(a: Area, b: Area) -> Bool {
  a.left + a.width <= b.left
    or b.left + b.width <= a.left
    or a.top + a.height <= b.top
    or b.top + b.height <= a.top
}

pub fn Area.covers_some_of(self, other: Area) -> Bool {
  claim result == not are_apart(self, other)

  @left < other.right()
    and other.left < @right()
    and @top < other.bottom()
    and other.top < @bottom()
}

pub fn Area.is_within(self, outer: Area) -> Bool {
  outer.left <= @left
    and @right() <= outer.right()
    and outer.top <= @top
    and @bottom() <= outer.bottom()
}
