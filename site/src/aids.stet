// Works out the guide and the tags for a frame, so that the painter has nothing left to decide.
import ./rules/aim { Aim, burst_size }
import ./rules/burden { grows_from }
import ./rules/night { Night }
import ./rules/strain
import ./rules/vector { Vector }
import ./tag_layout { Tag }

// `guide` is the path that the rain would take, and `aimed` is the twig that it would strike.
pub data Aids { guide: List<Vector> = [], aimed: Size? = none, tags: List<Tag> = [] }

spec fn Aids.has_tag_on(self, branch: Int) -> Bool {
  any tag in @tags { tag.gauge.branch == branch }
}

// At sunrise the aids are out of the way, unless the limits were asked for.
pub fn Aids.new(night: Night, aim: Aim, shows_all: Bool, lettering: F64) -> Aids {
  spec tree = night.burden

  // Each tag is for a standing branch, and spells out the figures that decide when that snaps.
  claim every tag in result.tags {
    tag.gauge.is_true_of(tree) and tree.is_standing(tag.gauge.branch) and tag.spells_its_gauge()
  }

  // Until sunrise, a branch that has no room for a whole burst is never left without its tag.
  claim every branch in 0..tree.limbs.size {
    if night.outcome() != :won
        and tree.is_standing(branch)
        and tree.loads[branch] + burst_size > tree.limbs[branch].limit {
      result.has_tag_on(branch)
    }
  }

  // Limits leaves out no branch, and aiming leaves out none between the twig and the ground.
  claim every branch in 0..tree.limbs.size {
    is_aimed_at = result.aimed is some(twig) and grows_from(tree.limbs, twig, branch)
    if tree.is_standing(branch) and (shows_all or is_aimed_at) { result.has_tag_on(branch) }
  }

  // A limit that can't be read isn't shown.
  claim tag_layout.none_overlap(result.tags)

  if night.outcome() == :won and not shows_all { return Aids {} }
  var aids = Aids {}
  if night.takes_more_rain() {
    sight = aim.trace(night.world())
    aids = Aids { guide: sight.path, aimed: sight.branch }
  }

  gauges = strain.shown(night.burden, aids.aimed, shows_all)
  aids.tags = tag_layout.arrange(night, gauges, lettering, shows_all, target: aids.guide.last())
  aids
}
