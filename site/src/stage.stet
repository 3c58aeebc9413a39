// The picture that fills the window, and the loop that keeps it moving.
import browser
import ./camera { Camera }
import ./controls
import ./paint/backdrop
import ./paint/brush { Pen }
import ./paint/light { Light }
import ./paint/scene { Scene }
import ./play
import ./rules/vector { Vector, xy }
import ./tally

// Finer screens than this cost much more to paint, and look no better.
const finest_pixel_ratio = 2.0

// A hidden tab gets no frames, so a longer gap counts as this many seconds.
const longest_frame = 0.25

// This is in pixels, so that tags can still be read on a phone.
const smallest_lettering = 10.0

// The lens, the light and the pixel ratio that the backdrop was last painted for.
var painted: (Camera, Light, F64)? = none

// The backdrop has a canvas of its own, since it's slow to paint and seldom changes.
pub view Stage() {
  <canvas id="backdrop" aria-hidden="true"></canvas>
  <canvas id="scene" aria-hidden="true"></canvas>
  <div
    id="stage"
    role="application"
    aria-label="The tree. Arrow keys move the cloud, and Space releases a burst."
    tabindex="0"
    autofocus
    on.keydown={
      event.stop_propagation()
      controls.press(event)
    }
    on.mount={await animate(element)}
    on.pointerdown={
      if event.button == 0 and not controls.was_meant_for_popup(event) {
        play.grab(event.id, in_scene(event))
      }
    }
    on.pointermove={play.point(event.id, in_scene(event))}
    on.pointerup={play.let_go(event.id)}
    on.pointercancel={play.drop_grip()}
  ></div>
}

fn in_scene(event: PointerEvent) -> Vector {
  size = xy(event.width, event.height)
  camera.fit(Vector {}, size, size).to_scene(xy(event.x, event.y))
}

fn animate(stage: HTMLElement) {
  await next_draw()
  back = document.element("canvas#backdrop").get_context("2d") else return
  front = document.element("canvas#scene").get_context("2d") else return

  // A canvas comes back blank after the browser's graphics have been reset.
  back.canvas.on_contextrestored(_ => @painted = none)
  var last_frame = await Window.next_frame()
  loop {
    now = await Window.next_frame()
    play.advance(min((now - last_frame) / 1000.0, longest_frame))
    last_frame = now
    lens = measure(stage)
    light = Light { dawn: play.dawn }
    ratio = min(window.device_pixel_ratio, finest_pixel_ratio)
    if @painted != (lens, light, ratio) {
      prepare(back, lens, ratio)
      backdrop.paint(back, lens, light)
      @painted = (lens, light, ratio)
    }

    prepare(front, lens, ratio)

    // Nothing twinkles or drifts for someone who has asked for less motion.
    is_calm = Window.matches_media("(prefers-reduced-motion: reduce)")
    paint_scene(front, lens, light, if is_calm { 0.0 } else { now / 1000.0 })
  }
}

fn paint_scene(pen: Pen, lens: Camera, light: Light, seconds: F64) {
  scene = Scene {
    night: play.night,
    sparks: play.sparks,
    trails: play.trails.paths,
    hint: play.hint,
    ringed: tally.ringed,
    aim: play.aim,
    light,
    shows_all_limits: play.shows_all_limits,
    lettering: max(11.0, smallest_lettering / lens.scale),
    seconds,
  }

  scene.paint(pen)
}

fn measure(stage: HTMLElement) -> Camera {
  box = stage.get_bounding_client_rect()
  (width, height) = Window.size()
  camera.fit(xy(box.x, box.y), xy(box.width, box.height), xy(F64(width), F64(height)))
}

// Wipes a canvas, sizes it to the window, and has its pen draw in the scene's units.
fn prepare(pen: Pen, lens: Camera, ratio: F64) {
  width = (lens.window.x * ratio).round().to_int_clamped()
  height = (lens.window.y * ratio).round().to_int_clamped()
  if pen.canvas.width != width { pen.canvas.width = width }
  if pen.canvas.height != height { pen.canvas.height = height }
  pen.reset_transform()
  pen.clear_rect(0, 0, width, height)
  pen.scale(ratio, ratio)
  pen.translate(lens.origin.x, lens.origin.y)
  pen.scale(lens.scale, lens.scale)
}
