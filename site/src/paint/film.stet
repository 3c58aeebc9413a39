// Paints the glaze that lies between the eye and the bark. It's built up from faint layers, which
// each narrow to a point where the ice gets thin, so that it has no edge across the wood.
import browser
import ../rules/course { Peg, thickest_glaze }
import ../rules/vector { Vector, heading, mix }
import ./brush { Pen }
import ./light { Light }
import ./wood

const cuts_a_link = 3

// Thinner wood than this only gets a gleam, since the ice round it is all that can be seen.
const thin_radius = 2.5

// The film takes this many links to reach its full depth, from either end of a run.
const taper = 2.5

// A line across the wood. `side` goes from its middle to its right edge, and `depth` is from 0 for
// bare bark to 1 for the thickest ice. `ripple` wanders between -1 and 1 along the wood.
type Cut { at: Vector, side: Vector, depth: F64, ripple: F64 }

// Each run is a stretch of a branch that has ice on it.
pub fn paint(pen: Pen, runs: [List<Peg>], light: Light) {
  films = runs.map(cuts)
  wide_films = films.filter(film => film[0].side.length() > thin_radius)

  // Deeper ice is bluer.
  for shallowest in [0.0, 0.15, 0.3, 0.45] {
    pen.begin_path()
    for film in wide_films {
      add_band(pen, film, cut => {
        half = ((cut.depth - shallowest) * 3.0).clamp(0.0, 1.0)
        (-half, half)
      })
    }

    brush.fill(pen, light.css(:deep_ice, opacity: 0.11))
  }

  // It's paler toward the edges, where the eye looks through more of it.
  for width in [0.75, 0.45, 0.22] {
    pen.begin_path()
    for film in wide_films {
      add_band(pen, film, cut => (-1.0, width * cut.depth * (1.0 + 0.4 * cut.ripple) - 1.0))
      add_band(pen, film, cut => (1.0 - width * cut.depth * (1.0 - 0.4 * cut.ripple), 1.0))
    }

    brush.fill(pen, light.css(:ice, opacity: 0.2))
  }

  pen.begin_path()
  for film in films { add_band(pen, film, gleam) }
  brush.fill(pen, light.css(:shine, opacity: 0.9))
}

// Light shines in streaks along the upper side.
fn gleam(cut: Cut) -> (F64, F64) {
  facing = cut.side.direction()
  middle = -((facing.y - facing.x * 0.5) * 3.0).clamp(-1.0, 1.0) * (0.55 + 0.08 * cut.ripple)
  half = max(cut.depth * (cut.ripple + 0.6), 0.0) * (0.4 / cut.side.length() + 0.05)
  (middle - half, middle + half)
}

fn cuts(run: [Peg]) -> List<Cut> {
  links = run.size - 1
  List.filled_by(links * cuts_a_link + 1, index => {
    along = F64(index) / F64(cuts_a_link)
    link = min(index / cuts_a_link, links - 1)
    (from, to, share) = (run[link], run[link + 1], along - F64(link))
    radius = mix(from.radius + wood.flare(from), to.radius + wood.flare(to), share)
    from_end = min(along, F64(links) - along)
    Cut {
      at: from.at.toward(to.at, share),
      side: heading(mix(from.angle, to.angle, share)).turned_right() * radius,
      depth: mix(from.glaze, to.glaze, share) / thickest_glaze * min(from_end / taper, 1.0),
      ripple: 0.6 * (along * 1.9).sin() + 0.4 * (along * 3.1 + run[0].radius).sin(),
    }
  })
}

// `edges` gives the band's left and right at a cut, from -1 to 1 across the wood.
fn add_band(pen: Pen, film: [Cut], edges: fn(Cut) -> (F64, F64)) {
  left = film.map(cut => cut.at + cut.side * edges(cut).0)
  right = film.map(cut => cut.at + cut.side * edges(cut).1)
  brush.add_line(pen, left + right.reversed())
}
