// Paints a small picture of a bare tree: at night, or at sunrise once it has been glazed.
import browser
import ../camera
import ../rules/night { Night }
import ../rules/orchard { Kind }
import ../rules/vector { Vector, xy }
import ./backdrop
import ./berries
import ./brush { Pen }
import ./light { Light }
import ./wood

pub const width = 440
pub const height = 360

pub fn paint(pen: Pen, kind: Kind, is_glazed: Bool) {
  size = xy(F64(width), F64(height))

  // The top of the scene is left out, since there's no cloud to show.
  lens = camera.fit(xy(0.0, -60.0), size + xy(0.0, 60.0), size)
  light = Light { dawn: if is_glazed { 1.0 } else { 0.0 } }
  night = Night(kind.grow())
  pen.translate(lens.origin.x, lens.origin.y)
  pen.scale(lens.scale, lens.scale)
  backdrop.paint(pen, lens, light)
  wood.paint(pen, night.course, light)
  berries.paint(pen, night, light)
}
