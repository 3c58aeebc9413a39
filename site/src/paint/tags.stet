// Paints a tag on a branch, with its load and its limit, and tints a branch that's under strain.
import browser
import ../area { Area }
import ../rules/course { Course }
import ../rules/strain { Level }
import ../tag_layout { Tag }
import ./brush { Pen }

table Style | background: Str        | ink: Str  | line: Str {
  calm      | "rgb(14 22 56 / 0.78)" | "#dce9ff" | "#dce9ff"
  amber     | "#ffc35c"              | "#2a1800" | "#ffc35c"
  red       | "#ff7a59"              | "#2a0700" | "#ff7a59"
}

table style_of(level: Level) -> Style {
  :easy     => :calm
  :heavy    => :amber
  :critical => :red
}

// A line of color runs up the heart of the wood, to show which branch a tag belongs to.
pub fn veins(pen: Pen, shape: Course, tags: [Tag]) {
  for tag in tags {
    gauge = tag.gauge
    if gauge.level() == :easy { continue }
    pen.begin_path()
    brush.add_line(pen, shape.boughs[gauge.branch].pegs.map(peg => peg.at))
    brush.stroke(pen, style_of(gauge.level()).background, 1.5)
  }
}

// The lines go under all of the tags, so that none is drawn over a figure.
pub fn paint(pen: Pen, tags: [Tag], lettering: F64) {
  claim every tag in tags { paint_one(_, tag, _) called }

  for tag in tags { tie(pen, tag, lettering) }

  pen.font = "600 {lettering}px system-ui, sans-serif"
  pen.text_align = :center
  pen.text_baseline = :middle
  for tag in tags { paint_one(pen, tag, lettering) }
}

// A tag that had to leave its branch is tied to a dot on it.
fn tie(pen: Pen, tag: Tag, lettering: F64) {
  end = tag.line_end() else return
  color = style_of(tag.gauge.level()).line
  pen.begin_path()
  brush.add_line(pen, [tag.anchor, end])
  brush.stroke(pen, color, lettering * 0.1)
  brush.disc(pen, tag.anchor, lettering * 0.18, color)
}

pub fn add_outline(pen: Pen, tag: Tag) {
  Area { left, top, width, height } = tag.area
  pen.round_rect(left, top, width, height, F64(height) / 2.0)
}

fn paint_one(pen: Pen, tag: Tag, lettering: F64) {
  center = tag.area.center()
  style = style_of(tag.gauge.level())
  pen.begin_path()
  add_outline(pen, tag)
  brush.fill(pen, style.background)
  brush.stroke(pen, "rgb(190 215 255 / 0.45)", 0.7)
  pen.fill_style = style.ink
  pen.fill_text(
    tag.text,
    center.x,
    center.y + lettering * 0.05,
    F64(tag.area.width) - lettering * 0.5,
  )
}
