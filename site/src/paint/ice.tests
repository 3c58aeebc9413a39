// Reads the glaze on thick wood back from the canvas.
import test_tabs { BrowserTab, wait }
import ../driving { choose, open_game, painted_at, rain_at, reload, stage }
import ../rules/aim { Aim }
import ../rules/orchard { Kind }
import ../rules/vector { heading }

with test_tabs

// Rains on the page and on a night of its own, and then moves the cloud and its tags out of the
// way. The reload clears the trails, which lie over the glaze.
fn glaze(tab: BrowserTab, edit night: Night, x: aim.CloudX) {
  rain_at(tab, [F64(x)])
  reload(tab)
  tab.point_at(stage, 20.0, 400.0)
  wait(500ms)
  expect night.release(Aim { x })
  night.settle()
}

// Bare bark has 17 more blue than red.
fn blueness(tab: BrowserTab, at: Vector) -> Int {
  color = painted_at(tab, at)
  color.b - color.r
}

test "glaze on the trunk is blue, and paler at its edge than in its middle" {
  tab = open_game()
  var night = Night(Kind.crabapple.grow())
  for x in [380, 400] { glaze(tab, edit night, x) }
  peg = night.course.peg(0, 6)
  edge = peg.at - heading(peg.angle).turned_right() * peg.radius * 0.85
  expect peg.glaze > 2.5 and blueness(tab, peg.at) > 60
  expect painted_at(tab, edge).g > painted_at(tab, peg.at).g + 30
}

// The glow round a berry would redden the bark.
fn is_thick_and_unlit(night: Night, peg: Peg) -> Bool {
  berries = List.filled_by(night.tree.berries.size, it => night.course.berry_center(night.tree, it))
  peg.radius > 4.0 and berries.all(berry => berry.distance_to(peg.at) > 45.0)
}

// Places on thick wood that are under deep glaze, and places that are just inside an end of it.
fn middles_and_ends(night: Night) -> (List<Vector>, List<Vector>) {
  var middles = List<Vector>(), ends = List<Vector>()
  for bough in night.course.boughs {
    // The first links of a branch are inside its parent, under that one's glaze.
    for knot in 2..bough.pegs.size - 2 {
      peg = bough.pegs[knot]
      if not is_thick_and_unlit(night, peg) { continue }
      if bough.pegs[knot - 2..=knot + 2].all(near => near.glaze > 2.5) { middles.push(peg.at) }
      for next in [bough.pegs[knot - 1], bough.pegs[knot + 1]] {
        if peg.glaze == 0.0 and next.glaze > 0.0 { ends.push(peg.at.toward(next.at, 0.2)) }
      }
    }
  }

  (middles, ends)
}

test "on any tree's thick wood, glaze is blue where it's deep, and thins to bark at each end" {
  set_time_limit(180s)
  kind = each(Kind.all)
  tab = open_game()
  choose(tab, kind)
  var night = Night(kind.grow()), middles_seen = 0, ends_seen = 0
  for x in [300, 380, 400] {
    glaze(tab, edit night, x)
    (middles, ends) = middles_and_ends(night)
    expect middles.all(at => blueness(tab, at) > 60)
    expect ends.all(at => painted_at(tab, at).g < 35)
    middles_seen += middles.size
    ends_seen += ends.size
  }

  expect middles_seen > 0 and ends_seen > 0
}
