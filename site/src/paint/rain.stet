// Paints the cloud, the path that its rain will take, and the drops that are still water.
import browser
import ../rules/contact { drop_radius }
import ../rules/night { Night }
import ../rules/vector { Vector, xy }
import ./brush { Pen }
import ./light { hint_color, rgb }

// Each is a place and a radius.
const puffs = [
  (-33.0, -9.0, 11.0),
  (-17.0, -17.0, 17.0),
  (6.0, -24.0, 21.0),
  (25.0, -13.0, 14.0),
  (38.0, -7.0, 9.0),
  (0.0, -10.0, 13.0),
  (-14.0, -7.0, 10.0),
  (15.0, -7.0, 10.0),
]

pub fn cloud(pen: Pen, at: Vector, seconds: F64) {
  brush.glow(pen, at - xy(0.0, 14.0), 105.0, rgb(0xa5c4ff), 0.4)
  add_puffs(pen, at, seconds)
  shade = pen.create_linear_gradient(0, at.y - 46.0, 0, at.y + 4.0)
  shade.add_color_stop(0, "#f1f5ff")
  shade.add_color_stop(0.6, "#c2cff0")
  shade.add_color_stop(1, "#8497cc")
  pen.fill_style = shade
  pen.fill()
}

// The cloud of a hint, which the sky shows through.
pub fn ghost_cloud(pen: Pen, at: Vector, seconds: F64) {
  brush.glow(pen, at - xy(0.0, 14.0), 90.0, hint_color, 0.25)
  add_puffs(pen, at, seconds)
  brush.fill(pen, hint_color.css(opacity: 0.45))
}

fn add_puffs(pen: Pen, at: Vector, seconds: F64) {
  pen.begin_path()
  for index, (x, y, radius) in puffs {
    brush.add_disc(pen, at + xy(x, y), radius + (seconds * 1.3 + F64(index) * 2.0).sin() * 0.7)
  }
}

// A line of dots that trickles down from the cloud to a ring, where the rain will first strike.
pub fn guide(pen: Pen, path: [Vector], seconds: F64) {
  end = path.last() else return
  pen.begin_path()
  brush.add_line(pen, path)
  pen.set_line_dash([0.1, 10.9])
  pen.line_dash_offset = -seconds * 26.0
  brush.stroke(pen, "rgb(214 234 255 / 0.75)", 2.6)
  pen.set_line_dash(List<F64>())
  pen.begin_path()
  brush.add_disc(pen, end, 7.0)
  brush.stroke(pen, "rgb(214 234 255 / 0.85)", 1.3)
}

// A drop is blue while it's warm, and pales as it's about to freeze.
pub fn drops(pen: Pen, night: Night) {
  for wet in night.water {
    if wet.age <= wet.delay { continue }
    drop = wet.drop
    color = rgb(0xffffff).toward(rgb(0x4fd2ff), drop.warmth.clamp(0.0, 1.0))
    if drop.motion is :flying(velocity) {
      pen.begin_path()
      brush.add_line(pen, [drop.at - velocity * 0.04, drop.at])
      brush.stroke(pen, color.css(opacity: 0.35), drop_radius * 1.2)
    }

    brush.disc(pen, drop.at, drop_radius * 2.4, color.css(opacity: 0.16))
    brush.disc(pen, drop.at, drop_radius, color.css())
    brush.disc(pen, drop.at - xy(1.0, 1.0), 1.0, "white")
  }
}
