// All that's behind the tree: the sky, the hills and the snow. It only changes with the light.
import browser
import ../camera { Camera }
import ../rules/tree { ground_level }
import ../rules/vector { Vector, mix, xy }
import ./brush { Pen, scatter }
import ./light { Light, Paint, rgb }

const horizon = ground_level - 70.0

pub fn paint(pen: Pen, camera: Camera, light: Light) {
  sky(pen, camera, light)
  stars(pen, camera, light)
  moon(pen, light)
  sun(pen, light)
  hill(pen, camera, Ridge { level: horizon - 38.0, height: 30.0, salt: 2.0 }, light.css(:far_hill))
  near = Ridge { level: horizon + 8.0, height: 15.0, salt: 5.0 }
  pines(pen, camera, near, light)
  hill(pen, camera, near, light.css(:near_hill))
  snowfield(pen, camera, light)
  brush.glow(pen, sun_at(light), 300.0, rgb(0xfff8e0), light.sunshine() * 0.7)
}

fn sky(pen: Pen, camera: Camera, light: Light) {
  corner = camera.top_left()
  size = camera.bottom_right() - corner
  wash = pen.create_linear_gradient(0, min(corner.y, 0.0) * 0.5 - 40.0, 0, horizon)
  wash.add_color_stop(0, light.css(:zenith))
  wash.add_color_stop(0.52, light.css(:mid_sky))
  wash.add_color_stop(1, light.css(:horizon))
  pen.fill_style = wash
  pen.fill_rect(corner.x, corner.y, size.x, size.y)
}

fn stars(pen: Pen, camera: Camera, light: Light) {
  (corner, far_corner) = (camera.top_left(), camera.bottom_right())
  for index in 0..220 {
    depth = scatter(index, 2)
    at = xy(mix(corner.x, far_corner.x, scatter(index, 1)), mix(corner.y, horizon - 90.0, depth))
    brightness = light.darkness() * (1.0 - depth) * mix(0.3, 0.9, scatter(index, 3))
    brush.disc(pen, at, 0.5 + scatter(index, 4).powi(4), light.css(:shine, opacity: brightness))
  }
}

fn moon(pen: Pen, light: Light) {
  at = xy(672.0, 168.0 + light.dawn * 60.0)
  brush.glow(pen, at, 330.0, rgb(0xbcd4ff), 0.4 * light.darkness())
  brush.disc(pen, at, 30.0, rgb(0xe9f0ff).css(opacity: light.darkness()))
  for (x, y, radius) in [
    (-9.0, -9.0, 8.0), (9.0, 5.0, 6.0), (-6.0, 14.0, 4.0), (12.0, -13.0, 3.0),
  ] {
    brush.disc(pen, at + xy(x, y), radius, rgb(0xb4c4e8).css(opacity: 0.35 * light.darkness()))
  }
}

pub fn sun_at(light: Light) -> Vector {
  xy(250.0, mix(horizon + 130.0, horizon - 105.0, light.dawn))
}

fn sun(pen: Pen, light: Light) {
  if light.dawn == 0.0 { return }
  at = sun_at(light)
  brush.glow(pen, at, 800.0, rgb(0xffa860), light.dawn * 0.75)
  brush.glow(pen, at, 210.0, rgb(0xfff4cc), light.dawn)
  brush.disc(pen, at, 36.0, "#fffdf0")
}

// The top edge of some rolling ground.
type Ridge { level: F64, height: F64, salt: F64 }

fn Ridge.at(self, x: F64) -> Vector {
  roll = (x / 170.0 + @salt).sin() + 0.45 * (x / 67.0 + @salt * 3.0).sin()
  xy(x, @level + roll * @height)
}

// Steps across the window, at the same places in the scene whatever the window's size.
fn steps_across(camera: Camera, stride: F64) -> List<Int> {
  first = (camera.top_left().x / stride).to_int_clamped() - 2
  last = (camera.bottom_right().x / stride).to_int_clamped() + 2
  List.filled_by(last - first + 1, index => first + index)
}

fn add_ground(pen: Pen, camera: Camera, ridge: Ridge) {
  far_corner = camera.bottom_right()
  edge = steps_across(camera, 10.0).map(step => ridge.at(F64(step) * 10.0))
  pen.begin_path()
  brush.add_line(pen, edge + [far_corner, xy(camera.top_left().x, far_corner.y)])
}

fn hill(pen: Pen, camera: Camera, ridge: Ridge, color: Str) {
  add_ground(pen, camera, ridge)
  brush.fill(pen, color)
}

// The pines stand in clumps along a ridge.
fn pines(pen: Pen, camera: Camera, ridge: Ridge, light: Light) {
  pen.begin_path()
  for step in steps_across(camera, 8.0) {
    clump = (F64(step) / 7.0 + 0.6).sin() + 0.5 * (F64(step) / 2.9).sin()
    if clump < 0.25 { continue }
    foot = ridge.at((F64(step) + scatter(step, 5)) * 8.0) + xy(0.0, 4.0)
    add_pine(pen, foot, 12.0 + 20.0 * clump * mix(0.5, 1.0, scatter(step, 6)))
  }

  brush.fill(pen, light.color(:pine).toward(light.color(:near_hill), 0.45).css())
}

fn add_pine(pen: Pen, foot: Vector, height: F64) {
  for tier in [0.0, 0.25, 0.5] {
    base = foot - xy(0.0, height * tier)
    half = xy(height * 0.26 * (1.0 - tier), 0.0)
    brush.add_line(pen, [base - half, base - xy(0.0, height * 0.55), base + half])
  }
}

fn snowfield(pen: Pen, camera: Camera, light: Light) {
  add_ground(pen, camera, Ridge { level: horizon + 40.0, height: 6.0, salt: 2.4 })
  wash = pen.create_linear_gradient(0, horizon + 30.0, 0, ground_level + 110.0)
  wash.add_color_stop(0, light.css(:snow))
  wash.add_color_stop(1, light.css(:deep_snow))
  pen.fill_style = wash
  pen.fill()
}
