// Paints the paths that drops have taken.
import browser
import ../rules/tree { scene_height, scene_width }
import ../rules/vector { Vector }
import ../tag_layout { Tag }
import ./brush { Pen }
import ./tags

pub fn trails(pen: Pen, paths: [List<Vector>], avoided: [Tag]) {
  if paths.is_empty() { return }
  pen.save()
  keep_off(pen, avoided)
  pen.begin_path()
  for path in paths { brush.add_line(pen, path) }
  brush.stroke(pen, "rgb(214 234 255 / 0.26)", 1.1)
  pen.restore()
}

// A calm tag can be seen through, so painting under it isn't enough. Slanted rain leaves the scene,
// but never by as much as the scene's own size.
fn keep_off(pen: Pen, avoided: [Tag]) {
  pen.begin_path()
  pen.rect(-scene_width, -scene_height, scene_width * 3.0, scene_height * 3.0)
  for tag in avoided { tags.add_outline(pen, tag) }
  pen.clip(:evenodd)
}
