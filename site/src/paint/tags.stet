// Paints a tag on a branch, with its load and its limit, and tints a branch that's under strain.
import browser
import ../rules/course { Course }
import ../rules/strain { Level }
import ../tag_layout { Area, Tag }
import ./brush { Pen }

table Style | background: Str        | ink: Str {
  calm      | "rgb(14 22 56 / 0.78)" | "#dce9ff"
  amber     | "#ffc35c"              | "#2a1800"
  red       | "#ff7a59"              | "#2a0700"
}

table style_of(level: Level) -> Style {
  :easy     => :calm
  :heavy    => :amber
  :critical => :red
}

// A line of color runs up the heart of the wood, to show which branch a tag belongs to.
pub fn veins(pen: Pen, shape: Course, tags: [Tag]) {
  for tag in tags {
    gauge = tag.gauge
    if gauge.level() == :easy { continue }
    pen.begin_path()
    brush.add_line(pen, shape.boughs[gauge.branch].pegs.map(peg => peg.at))
    brush.stroke(pen, style_of(gauge.level()).background, 1.5)
  }
}

// The tags that matter most are painted last, on top.
pub fn paint(pen: Pen, tags: [Tag], lettering: F64) {
  pen.font = "600 {lettering}px system-ui, sans-serif"
  pen.text_align = :center
  pen.text_baseline = :middle
  for tag in tags.sorted_by(it => Int(it.gauge.level())) { paint_one(pen, tag, lettering) }
}

fn paint_one(pen: Pen, tag: Tag, lettering: F64) {
  Area { center, size } = tag.area
  style = style_of(tag.gauge.level())
  pen.begin_path()
  pen.round_rect(center.x - size.x / 2.0, center.y - size.y / 2.0, size.x, size.y, size.y / 2.0)
  brush.fill(pen, style.background)
  brush.stroke(pen, "rgb(190 215 255 / 0.45)", 0.7)
  pen.fill_style = style.ink
  pen.fill_text(tag.text, center.x, center.y + lettering * 0.05, size.x - lettering * 0.5)
}
