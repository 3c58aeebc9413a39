// Paints all that's in front of the backdrop, from the back to the front.
import browser
import ../aids { Aids }
import ../rules/aim { Aim }
import ../rules/hint { Hint }
import ../rules/night { Night }
import ../rules/vector { Vector, xy }
import ./berries
import ./brush { Pen }
import ./frost
import ./ice
import ./light { Light }
import ./paths
import ./rain
import ./robin
import ./sparks { Spark }
import ./sunrise
import ./tags
import ./wood
import ./wreck

// `seconds` drives whatever twinkles or drifts, and `lettering` is the height of the tags' text.
pub data Scene {
  night: read Night,
  sparks: [Spark],
  trails: [List<Vector>],
  hint: read Hint?,
  ringed: Int?,
  aim: Aim,
  light: Light,
  shows_all_limits: Bool,
  lettering: F64,
  seconds: F64,
}

pub fn Scene.paint(self, pen: Pen) {
  // Every tag that's worked out for this scene is handed to the painter.
  claim any Aids.new(night, aim, shows_all, _) returned aids {
    identical(night, @night)
      and aim == @aim
      and shows_all == @shows_all_limits
      and every tag in aids.tags { tags.paint_one(_, tag, _) called }
  }

  aids = Aids(@night, @aim, @shows_all_limits, @lettering)
  sunrise.beams(pen, @light, @seconds)
  ice.paint_behind(pen, @night, @light)
  wood.paint(pen, @night.course, @light)
  if @night.outcome() == :won { frost.paint(pen, @night.course, @light, @seconds) }
  ice.paint_in_front(pen, @night, @light)
  wreck.paint(pen, @night, @light)
  @paint_paths(pen, aids)
  berries.paint(pen, @night, @light)
  if @hint is some(hint) {
    berries.mark(pen, @night, hint.sides)
    rain.ghost_cloud(pen, hint.aim.cloud(), @seconds)
  }

  sunrise.glints(pen, @night, @light, @seconds)
  robin.paint(pen, @night, @light.sunshine(), @seconds)
  for berry in 0..@night.tree.berries.size {
    if @ringed == berry {
      berries.ring(pen, wreck.berry_place(@night, berry), @lettering)
    }
  }

  @paint_aids(pen, aids)
  rain.drops(pen, @night)
  for spark in @sparks { spark.paint(pen) }
  @paint_cloud(pen)
}

fn Scene.paint_paths(self, pen: Pen, aids: Aids) {
  if @hint is some(hint) {
    paths.foretold(pen, hint.paths, aids.tags)
  } else if @night.outcome() != :won {
    paths.trails(pen, @trails, aids.tags)
  }
}

fn Scene.paint_aids(self, pen: Pen, aids: Aids) {
  rain.guide(pen, aids.guide, @seconds)
  tags.veins(pen, @night.course, aids.tags)
  tags.paint(pen, aids.tags, @lettering)
}

// The cloud lifts and thins as the night ends.
fn Scene.paint_cloud(self, pen: Pen) {
  pen.save()
  pen.global_alpha = @light.darkness()
  rain.cloud(pen, @aim.cloud() - xy(0.0, 90.0 * @light.dawn), @seconds)
  pen.restore()
}
