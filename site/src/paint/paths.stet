// Paints the paths that drops have taken, and those that a hint says they will.
import browser
import ../rules/tree { scene_height, scene_width }
import ../rules/vector { Vector }
import ../tag_layout { Tag }
import ./brush { Pen }
import ./light { hint_color }
import ./tags

pub fn trails(pen: Pen, paths: [List<Vector>], avoided: [Tag]) {
  if paths.is_empty() { return }
  pen.save()
  keep_off(pen, avoided)
  pen.begin_path()
  for path in paths { brush.add_line(pen, path) }
  brush.stroke(pen, "rgb(214 234 255 / 0.26)", 1.1)
  pen.restore()
}

// Each path has a dot where its drop will freeze.
pub fn foretold(pen: Pen, paths: [List<Vector>], avoided: [Tag]) {
  pen.save()
  keep_off(pen, avoided)
  pen.begin_path()
  for path in paths { brush.add_line(pen, path) }
  brush.stroke(pen, hint_color.css(opacity: 0.8), 1.5)
  pen.begin_path()
  for end in paths.filter_map(path => path.last()) { brush.add_disc(pen, end, 3.0) }
  brush.fill(pen, hint_color.css())
  pen.restore()
}

// A calm tag can be seen through, so painting under it isn't enough. Slanted rain leaves the scene,
// but never by as much as the scene's own size.
fn keep_off(pen: Pen, avoided: [Tag]) {
  pen.begin_path()
  pen.rect(-scene_width, -scene_height, scene_width * 3.0, scene_height * 3.0)
  for tag in avoided { tags.add_outline(pen, tag) }
  pen.clip(:evenodd)
}
