// Paints what the sun does to the glazed tree: beams through the branches, and fire in the ice.
import browser
import math { tau }
import ../rules/night { Night }
import ../rules/vector { Vector, heading, mix, xy }
import ./backdrop
import ./brush { Pen, scatter }
import ./light { Light, rgb }

const beam_count = 18
const beam_length = 820.0

pub fn beams(pen: Pen, light: Light, seconds: F64) {
  if light.sunshine() == 0.0 { return }
  sun = backdrop.sun_at(light)
  pen.begin_path()
  for index in 0..beam_count {
    angle = (F64(index) + scatter(index, 8) * 0.6) * tau / F64(beam_count) + seconds * 0.012
    width = mix(0.02, 0.07, scatter(index, 9))
    edges = [angle - width, angle + width].map(edge => sun + heading(edge) * beam_length)
    brush.add_line(pen, [sun] + edges)
  }

  fade = pen.create_radial_gradient(sun.x, sun.y, 20, sun.x, sun.y, beam_length)
  fade.add_color_stop(0, rgb(0xfff0c8).css(opacity: 0.32 * light.sunshine()))
  fade.add_color_stop(0.35, rgb(0xffe2b0).css(opacity: 0.11 * light.sunshine()))
  fade.add_color_stop(1, rgb(0xffe2b0).css(opacity: 0.0))
  pen.fill_style = fade
  pen.fill()
}

// Ice splits the sunlight into these.
const fire = [0xffffff, 0xffe08a, 0xffffff, 0x9ff0ff, 0xffd36b, 0xffb0e0]

// The ice twinkles now and then by moonlight, and blazes in the sun.
pub fn glints(pen: Pen, night: Night, light: Light, seconds: F64) {
  for (at, seed) in facets(night) {
    pulse = (seconds * mix(0.7, 1.7, scatter(seed, 10)) + scatter(seed, 11) * tau).sin()
    threshold = mix(0.96, 0.1, light.sunshine())
    if pulse <= threshold { continue }
    flash = (pulse - threshold) / (1.0 - threshold)
    size = flash * mix(4.0, mix(6.0, 15.0, scatter(seed, 12)), light.sunshine())
    color = rgb(0xffffff).toward(rgb(fire[seed % fire.size]), light.sunshine())
    brush.glow(pen, at, size * 2.0, color, 0.8 * light.sunshine())
    pen.begin_path()
    brush.add_glint(pen, at, size)
    brush.fill(pen, "white")
  }
}

// The places where ice can catch the light, each with a number that stays the same as ice is added.
fn facets(night: Night) -> List<(Vector, Int)> {
  var found = List<(Vector, Int)>()
  for index, bough in night.course.boughs {
    for knot, peg in bough.pegs {
      seed = index * 101 + knot
      if peg.icicle > 0.0 { found.push((peg.at.toward(peg.icicle_tip(), 0.85), seed)) }
      if peg.glaze > 1.5 and knot % 2 == 0 {
        found.push((peg.at + xy(-0.7, -0.7) * peg.outer_radius(), seed + 50))
      }
    }
  }

  for berry in 0..night.tree.berries.size {
    if night.is_sealed(berry) {
      found.push((night.course.berry_center(night.tree, berry) + xy(-9.0, -9.0), berry))
    }
  }

  found
}
