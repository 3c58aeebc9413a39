// How close each branch is to its limit, and which limits the player is shown.
import ./aim { burst_size }
import ./burden { Burden }

pub type Level = easy | heavy | critical

pub data Gauge { branch: Size, load: Size, limit: Size }

// Whether these are the figures that decide when the branch snaps.
pub spec fn Gauge.is_true_of(self, tree: Burden) -> Bool {
  @branch < tree.limbs.size and @load == tree.loads[@branch] and @limit == tree.limbs[@branch].limit
}

// A branch is critical when it has no room for a whole burst. Drops that are still falling aren't
// counted, so quick bursts can snap one that wasn't critical when they were released.
pub fn Gauge.level(self) -> Level {
  claim (result == :critical) == (@limit - @load < burst_size)

  if @load + burst_size > @limit { :critical } else if @load * 2 >= @limit { :heavy } else { :easy }
}

pub fn gauge(tree: Burden, branch: Size) -> Gauge {
  claim result.branch == branch and result.is_true_of(tree)

  Gauge { branch, load: tree.loads[branch], limit: tree.limbs[branch].limit }
}

// The gauges to draw on the tree: those of branches under strain, and of all that would carry ice
// on the twig that's `aimed` at.
pub fn shown(tree: Burden, aimed: Size?, shows_all: Bool) -> List<Gauge> {
  // The figures that are shown are the ones that decide a snap.
  claim every it in result { it.is_true_of(tree) and tree.is_standing(it.branch) }

  // A branch that has no room for a whole burst is never left without its gauge.
  claim every branch in 0..tree.limbs.size {
    if tree.is_standing(branch) and tree.loads[branch] + burst_size > tree.limbs[branch].limit {
      any it in result { it.branch == branch }
    }
  }

  // Nor is a standing branch that was asked for, or aimed at.
  claim every branch in 0..tree.limbs.size {
    is_aimed_at = aimed is some(twig) and burden.grows_from(tree.limbs, twig, branch)
    if tree.is_standing(branch) and (shows_all or is_aimed_at) {
      any it in result { it.branch == branch }
    }
  }

  var gauges = List<Gauge>()
  for branch in 0..tree.limbs.size {
    reading = gauge(tree, branch)
    is_aimed_at = aimed is some(twig) and burden.carries(tree.limbs, branch, twig)
    is_wanted = shows_all or is_aimed_at or reading.level() != :easy
    if is_wanted and tree.is_standing(branch) { gauges.push(reading) }
  }

  gauges
}

// Of the branches that carry any ice, the one that has room for the fewest drops more.
pub fn tightest(tree: Burden) -> Gauge? {
  claim match result {
    some(it) => it.is_true_of(tree) and it.load > 0 and every branch, load in tree.loads {
      load == 0 or it.limit - it.load <= tree.limbs[branch].limit - load
    }
    none => every load in tree.loads { load == 0 }
  }

  gauges = List.filled_by(tree.limbs.size, branch => gauge(tree, branch))
  gauges.filter(it => it.load > 0).min_by(it => it.limit - it.load)
}

// The gauge that the score shows.
pub fn headline(tree: Burden) -> Gauge? {
  claim if tree.snapped.is_empty() { result == tightest(tree) }

  // A broken tree never looks safe. The first branch to snap is shown full, as it was just before.
  claim if tree.snapped.first() is some(broken) {
    result is some(it)
      and it.branch == broken
      and it.limit == tree.limbs[broken].limit
      and it.load == it.limit
      and it.level() == :critical
  }

  broken = tree.snapped.first() else return tightest(tree)
  limit = tree.limbs[broken].limit
  Gauge { branch: broken, load: limit, limit }
}
