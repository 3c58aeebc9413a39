// The picture that fills the window, and the loop that keeps it moving.
import browser
import ./camera { Camera }
import ./paint/backdrop
import ./paint/berries
import ./paint/brush { Pen }
import ./paint/light { Light }
import ./paint/wood
import ./play
import ./rules/vector { xy }

// Finer screens than this cost much more to paint, and look no better.
const finest_pixel_ratio = 2.0

// The backdrop has a canvas of its own, since it's slow to paint and seldom changes.
pub view Stage() {
  <canvas id="backdrop" aria-hidden="true"></canvas>
  <canvas id="scene" aria-hidden="true"></canvas>
  <div id="stage" role="img" aria-label="The tree" on.mount={await animate(element)}></div>
}

fn animate(stage: HTMLElement) {
  await next_draw()
  back = document.element("canvas#backdrop").get_context("2d") else return
  front = document.element("canvas#scene").get_context("2d") else return
  var painted: (Camera, Light, F64)? = none
  loop {
    _ = await Window.next_frame()
    lens = measure(stage)
    light = Light { dawn: 0.0 }
    ratio = min(window.device_pixel_ratio, finest_pixel_ratio)
    if painted != (lens, light, ratio) {
      prepare(back, lens, ratio)
      backdrop.paint(back, lens, light)
      painted = (lens, light, ratio)
    }

    prepare(front, lens, ratio)
    wood.paint(front, play.night.course, light)
    berries.paint(front, play.night, light)
  }
}

fn measure(stage: HTMLElement) -> Camera {
  box = stage.get_bounding_client_rect()
  (width, height) = Window.size()
  camera.fit(xy(box.x, box.y), xy(box.width, box.height), xy(F64(width), F64(height)))
}

// Wipes a canvas, sizes it to the window, and has its pen draw in the scene's units.
fn prepare(pen: Pen, lens: Camera, ratio: F64) {
  width = (lens.window.x * ratio).round().to_int_clamped()
  height = (lens.window.y * ratio).round().to_int_clamped()
  if pen.canvas.width != width { pen.canvas.width = width }
  if pen.canvas.height != height { pen.canvas.height = height }
  pen.reset_transform()
  pen.clear_rect(0, 0, width, height)
  pen.scale(ratio, ratio)
  pen.translate(lens.origin.x, lens.origin.y)
  pen.scale(lens.scale, lens.scale)
}
