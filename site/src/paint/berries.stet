// Paints the berries, and the ice that's closing round them.
import browser
import ../rules/coat
import ../rules/hint { Side }
import ../rules/night { Night }
import ../rules/tree { berry_radius }
import ../rules/vector { Vector, xy }
import ./brush { Pen }
import ./ice
import ./light { Light, hint_color, rgb }

pub fn paint(pen: Pen, night: Night, light: Light) {
  for index, berry in night.tree.berries {
    if not night.burden.is_standing(berry.branch) { continue }
    center = night.course.berry_center(night.tree, index)
    pen.begin_path()
    brush.add_line(pen, [night.course.peg(berry.branch, berry.knot).at, center])
    brush.stroke(pen, light.css(:bark), 1.5)
    brush.glow(pen, center, 42.0, rgb(0xff4a58), 0.5)
    fruit(pen, center)
    if night.is_sealed(index) {
      shell(pen, center, coat.icicle_length(night.burden.ice, index), light)
    } else {
      beads(pen, center, night, index, light)
    }
  }
}

// Each side has a bead of ice, or a speck that shows where one is wanted.
fn beads(pen: Pen, center: Vector, night: Night, berry: Int, light: Light) {
  for side in 0..coat.sides {
    offset = coat.offset(F64(side))
    if coat.is_covered(night.burden.ice, berry, side) {
      pen.begin_path()
      brush.add_disc(pen, center + offset, coat.bead_radius)
      ice.fill_as_ice(pen, light, 0.75)
    } else {
      brush.disc(pen, center + offset * 1.25, 0.9, "rgb(255 205 205 / 0.8)")
    }
  }
}

// Each side that a hint will ice has a green bead. Its dark edge sets it off from the paths.
pub fn mark(pen: Pen, night: Night, sides: [Side]) {
  for Side { berry, side } in sides {
    center = night.course.berry_center(night.tree, berry)
    brush.disc(
      pen,
      center + coat.offset(F64(side)) * 1.15,
      coat.bead_radius * 0.9,
      hint_color.css(),
    )
    brush.stroke(pen, "#06301c", 1.2)
  }
}

// The ring grows with the tags' `lettering`, so that it can be found on a phone.
pub fn ring(pen: Pen, center: Vector, lettering: F64) {
  pen.begin_path()
  brush.add_disc(pen, center, coat.shell_radius + lettering)
  brush.stroke(pen, "rgb(14 22 56 / 0.6)", lettering * 0.55)
  brush.stroke(pen, "#fff3a8", lettering * 0.3)
}

fn shell(pen: Pen, center: Vector, icicle_length: F64, light: Light) {
  radius = coat.shell_radius
  if icicle_length > 0.0 {
    // It starts just inside the shell, so that no gap shows.
    root = center + coat.below_shell(-1.0)
    pen.begin_path()
    ice.add_icicle(pen, root, center + coat.below_shell(icicle_length), coat.icicle_radius)
    ice.fill_as_ice(pen, light, 0.72)
  }

  glass = pen.create_radial_gradient(center.x, center.y, 5, center.x, center.y, radius)
  glass.add_color_stop(0, light.css(:ice, opacity: 0.0))
  glass.add_color_stop(0.5, light.css(:ice, opacity: 0.45))
  glass.add_color_stop(1, light.css(:shine, opacity: 0.9))
  pen.begin_path()
  brush.add_disc(pen, center, radius)
  pen.fill_style = glass
  pen.fill()
  pen.begin_path()
  pen.arc(center.x, center.y, radius - 3.5, 3.5, 4.5)
  brush.stroke(pen, "white", 1.6)
}

pub fn fruit(pen: Pen, center: Vector) {
  skin =
    pen.create_radial_gradient(center.x - 2.5, center.y - 3.0, 1, center.x, center.y, berry_radius)
  skin.add_color_stop(0, "#ff6f68")
  skin.add_color_stop(0.55, "#e81c34")
  skin.add_color_stop(1, "#98091f")
  pen.begin_path()
  brush.add_disc(pen, center, berry_radius)
  pen.fill_style = skin
  pen.fill()
  brush.disc(pen, center + xy(-2.8, -3.2), 1.5, "rgb(255 255 255 / 0.8)")
}
