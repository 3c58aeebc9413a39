// Fits the scene into the part of the window that the controls leave free.
import ./rules/tree { scene_height, scene_width }
import ./rules/vector { Vector, xy }

// `origin` is where the scene's top left corner is, in the window's pixels. The sky and the snow
// go on past the scene, to the edges of the window.
pub data Camera { origin: Vector, scale: F64, window: Vector }

// The scene is centered across the stage, and stands at its foot.
pub fn fit(stage_corner: Vector, stage_size: Vector, window: Vector) -> Camera {
  scale = max(min(stage_size.x / scene_width, stage_size.y / scene_height), 0.05)
  spare = stage_size - xy(scene_width, scene_height) * scale
  Camera { origin: stage_corner + xy(spare.x / 2.0, spare.y), scale, window }
}

pub fn Camera.to_scene(self, pixel: Vector) -> Vector { (pixel - @origin) / @scale }
pub fn Camera.top_left(self) -> Vector { @to_scene(Vector {}) }
pub fn Camera.bottom_right(self) -> Vector { @to_scene(@window) }

test "a wide stage centers the scene, and a tall one stands it at the bottom" {
  wide = fit(xy(300.0, 0.0), xy(1000.0, 370.0), xy(1300.0, 370.0))
  expect wide.to_scene(xy(800.0, 370.0)) == xy(380.0, 740.0) and wide.scale == 0.5
  tall = fit(xy(0.0, 100.0), xy(380.0, 600.0), xy(380.0, 800.0))
  expect tall.to_scene(xy(0.0, 330.0)) == xy(0.0, 0.0)
}
