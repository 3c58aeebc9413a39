// Reads the glaze on thick wood back from the canvas.
import test_tabs { BrowserTab, wait }
import ../driving { open_game, painted_at, rain_at, stage }
import ../rules/aim { Aim }
import ../rules/orchard { Kind }
import ../rules/vector { heading }

with test_tabs

// Rains on the page and on a night of its own, and then moves the cloud and its tags out of the
// way.
fn glaze(tab: BrowserTab, kind: Kind, xs: [aim.CloudX]) -> Night {
  rain_at(tab, xs.map(x => F64(x)))
  tab.point_at(stage, 20.0, 400.0)
  wait(500ms)
  var night = Night(kind.grow())
  for x in xs {
    expect night.release(Aim { x })
    night.settle()
  }

  night
}

// Bare bark has 17 more blue than red.
fn blueness(tab: BrowserTab, at: Vector) -> Int {
  color = painted_at(tab, at)
  color.b - color.r
}

test "glaze on the trunk is blue, and paler at its edge than in its middle" {
  tab = open_game()
  trunk = glaze(tab, :crabapple, [380, 400]).course.boughs[0].pegs
  peg = trunk[6]
  edge = peg.at - heading(peg.angle).turned_right() * peg.radius * 0.85
  expect peg.glaze > 2.5 and blueness(tab, peg.at) > 60
  expect painted_at(tab, edge).g > painted_at(tab, peg.at).g + 30
}
