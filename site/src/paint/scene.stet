// Paints all that's in front of the backdrop, from the back to the front.
import browser
import ../rules/aim { Aim }
import ../rules/night { Night }
import ../rules/strain
import ../rules/vector { Vector, xy }
import ../tag_layout
import ./berries
import ./brush { Pen }
import ./ice
import ./light { Light }
import ./rain
import ./robin
import ./sparks { Spark }
import ./sunrise
import ./tags
import ./wood
import ./wreck

// `seconds` drives whatever twinkles or drifts, and `lettering` is the height of the tags' text.
pub data Scene {
  night: read Night,
  sparks: [Spark],
  aim: Aim,
  light: Light,
  shows_all_limits: Bool,
  lettering: F64,
  seconds: F64,
}

pub fn Scene.paint(self, pen: Pen) {
  sunrise.beams(pen, @light, @seconds)
  ice.paint_behind(pen, @night, @light)
  wood.paint(pen, @night.course, @light)
  ice.paint_in_front(pen, @night, @light)
  wreck.paint(pen, @night, @light)
  berries.paint(pen, @night, @light)
  sunrise.glints(pen, @night, @light, @seconds)
  robin.paint(pen, @night, @light.sunshine(), @seconds)
  @paint_aids(pen)
  rain.drops(pen, @night)
  for spark in @sparks { spark.paint(pen) }
  @paint_cloud(pen)
}

// The guide and the tags. At sunrise they're out of the way, unless the limits were asked for.
fn Scene.paint_aids(self, pen: Pen) {
  if @night.outcome() == :won and not @shows_all_limits { return }
  var aimed: Size? = none, target: Vector? = none
  if @night.takes_more_rain() {
    sight = @aim.trace(@night.world())
    rain.guide(pen, sight.path, @seconds)
    aimed = sight.branch
    target = sight.path.last()
  }

  gauges = strain.shown(@night.burden, aimed, @shows_all_limits)
  tags.veins(pen, @night.course, gauges)
  arranged = tag_layout.arrange(@night, gauges, @lettering, @shows_all_limits, target: target)
  tags.paint(pen, arranged, @lettering)
}

// The cloud lifts and thins as the night ends.
fn Scene.paint_cloud(self, pen: Pen) {
  pen.save()
  pen.global_alpha = @light.darkness()
  rain.cloud(pen, @aim.cloud() - xy(0.0, 90.0 * @light.dawn), @seconds)
  pen.restore()
}
