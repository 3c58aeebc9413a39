// Spray, flashes and splinters. They're only for show, and aren't counted as drops.
import browser
import math { tau }
import ../rules/night { Happening }
import ../rules/vector { Vector, heading, mix, xy }
import ./brush { Pen, scatter }

// `reach` is how far the specks fly, and `sag` is how far they fall, by the time that they're gone.
table Style | specks: Int | seconds: F64 | reach: F64 | sag: F64 | size: F64 | color: Str {
  spray     | 3           | 0.3          | 13.0       | 5.0      | 2.2       | "#a8e6ff"
  frost     | 5           | 0.5          | 12.0       | 0.0      | 3.5       | "#ffffff"
  halo      | 22          | 1.1          | 62.0       | 8.0      | 6.5       | "#fff3d6"
  splinters | 46          | 1.3          | 130.0      | 170.0    | 5.0       | "#d8f0ff"
}

pub type Spark { style: Style, at: Vector, age: F64 = 0.0 }

pub fn Spark.new(happening: Happening) -> Spark {
  match happening {
    :bounced(at) | :landed(at) => Spark { style: :spray, at }
    :froze(at) => Spark { style: :frost, at }
    :sealed(at) => Spark { style: :halo, at }
    :snapped(at) => Spark { style: :splinters, at }
  }
}

pub fn fade(edit sparks: List<Spark>, seconds: F64) {
  for edit spark in sparks { spark.age += seconds }
  sparks.retain(spark => spark.age < spark.style.seconds)
}

pub fn Spark.paint(self, pen: Pen) {
  progress = @age / @style.seconds
  spread = 1.0 - (1.0 - progress).powi(3)
  salt = @at.x.to_int_clamped()
  pen.begin_path()
  for index in 0..@style.specks {
    angle = (F64(index) + scatter(index, salt)) * tau / F64(@style.specks)
    distance = @style.reach * spread * mix(0.45, 1.0, scatter(index, salt + 1))
    at = @at + heading(angle) * distance + xy(0.0, @style.sag * progress * progress)
    brush.add_glint(pen, at, @style.size * (1.0 - progress))
  }

  brush.fill(pen, @style.color)
}

test "a spark is gone once its time is up" {
  var sparks: List<Spark> = [Spark(:bounced(Vector {})), Spark(:sealed(Vector {}))]
  fade(edit sparks, 0.5)
  expect sparks.map(spark => spark.style) == [:halo]
  fade(edit sparks, 0.7)
  expect sparks.is_empty()
}
