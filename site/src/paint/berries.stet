// Paints the berries, and the ice that's closing round them.
import browser
import ../rules/night { Night }
import ../rules/tree { berry_radius }
import ../rules/vector { Vector, xy }
import ./brush { Pen }
import ./light { Light, rgb }

pub fn paint(pen: Pen, night: Night, light: Light) {
  for index, berry in night.tree.berries {
    if not night.burden.is_standing(berry.branch) { continue }
    center = night.course.berry_center(night.tree, index)
    pen.begin_path()
    brush.add_line(pen, [night.course.peg(berry.branch, berry.knot).at, center])
    brush.stroke(pen, light.css(:bark), 1.5)
    brush.glow(pen, center, 42.0, rgb(0xff4a58), 0.5)
    fruit(pen, center)
  }
}

pub fn fruit(pen: Pen, center: Vector) {
  skin =
    pen.create_radial_gradient(center.x - 2.5, center.y - 3.0, 1, center.x, center.y, berry_radius)
  skin.add_color_stop(0, "#ff6f68")
  skin.add_color_stop(0.55, "#e81c34")
  skin.add_color_stop(1, "#98091f")
  pen.begin_path()
  brush.add_disc(pen, center, berry_radius)
  pen.fill_style = skin
  pen.fill()
  brush.disc(pen, center + xy(-2.8, -3.2), 1.5, "rgb(255 255 255 / 0.8)")
}
