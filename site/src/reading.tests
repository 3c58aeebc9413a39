// Reads the figures on a tag from the canvas's pixels, as a player would. It needs the
// system's font to be DejaVu Sans, or one whose characters don't touch either.
import test_tabs { BrowserTab }
import ./area { Area }
import ./driving { painted_at }
import ./rules/vector { xy }

// The window needs this many pixels to a unit of the scene, or the characters run together.
pub const pixel_ratio = 2.0

const characters = "0123456789/"
const columns = 5

// Each of the characters, roughly as a bold sans-serif font draws it.
const shapes = [
  ".###. ###.. ####. ####. ..##. ##### .#### ##### .###. .###. ...##",
  "##.## .##.. ...## ...## .###. ##... ##... ...## ##.## ##.## ...##",
  "##.## .##.. ...## ...## .#.#. ####. ####. ...#. ##.## ##.## ..##.",
  "##.## .##.. ..##. .###. #..#. ...## ##.## ..##. .###. ##.## ..#..",
  "##.## .##.. .##.. ...## ##### ...## ##.## ..#.. ##.## .#### .##..",
  "##.## .##.. ##... ...## ...#. ...## ##.## .##.. ##.## ...## ##...",
  ".###. ##### ##### ####. ...#. ####. .###. .#... .###. ####. ##...",
]

// For each pixel in a column, from the top down, whether it has ink.
type Column = List<Bool>

pub fn read_tag(tab: BrowserTab, box: Area) -> Text {
  var text = "", glyph = List<Column>()
  for column in scan(tab, box) + [[]] {
    if column.has(true) {
      glyph.push(column)
    } else if not glyph.is_empty() {
      text.push(recognize(replace(edit glyph, [])))
    }
  }

  text
}

// Ink is whatever stands out from the tag's own color. The margins leave out its rounded edge.
fn scan(tab: BrowserTab, box: Area) -> List<Column> {
  paper = painted_at(tab, xy(box.center().x, F64(box.top) + 1.5))
  pixels(box.left + 3, box.right() - 3).map(x => {
    pixels(box.top + 2, box.bottom() - 2)
      .map(y => (painted_at(tab, xy(x, y)).r - paper.r).abs() > 120)
  })
}

// The middle of each pixel between two places in the scene.
fn pixels(from: Int, to: Int) -> List<F64> {
  count = (F64(to - from) * pixel_ratio).to_int_clamped(0, 999)
  List.filled_by(count, pixel => F64(from) + (F64(pixel) + 0.5) / pixel_ratio)
}

// The character whose shape, stretched over the glyph, differs from it in the fewest pixels.
fn recognize(glyph: [Column]) -> u8 {
  top = glyph.filter_map(column => column.find(true)).min() else panic("no ink")
  bottom = glyph.filter_map(column => column.find_last_where(it => it)).max() else panic("no ink")
  var misses = List.filled(characters.size, 0)
  for x, column in glyph {
    for y in top..=bottom {
      row = shapes[(2 * (y - top) + 1) * shapes.size / (2 * (bottom - top + 1))]
      across = (2 * x + 1) * columns / (2 * glyph.size)
      for index, edit count in misses {
        if (row[index * (columns + 1) + across] == '#') != column[y] { count += 1 }
      }
    }
  }

  characters[misses.find(misses.min() else 0) else panic("no characters")]
}
