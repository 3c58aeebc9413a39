// Reads the hoarfrost back from the canvas.
import test_tabs { BrowserTab, wait }
import ../driving { drops, glaze_crabapple, open_game, painted_at }
import ../rules/aim { Aim }
import ../rules/hint
import ../rules/night { Night }
import ../rules/orchard { Kind }

with test_tabs

// Looks at both edges of the wood, halfway along a link.
fn is_frosted(tab: BrowserTab, from: Peg, to: Peg) -> Bool {
  patch = Patch { from, to, growth: 1.0, seed: 0 }
  [-1.0, 1.0]
    .map(side => painted_at(tab, patch.on_edge(0.5, side)))
    .any(color => color.a > 200 and color.g > 190 and color.r >= color.b)
}

// The last link of each branch whose tip has no glaze.
fn bare_tips(night: Night) -> List<(Peg, Peg)> {
  tips = night.course.boughs.map(
    bough => (bough.pegs[bough.pegs.size - 2], bough.pegs[bough.pegs.size - 1])
  )
  tips.filter(((from, to)) => from.glaze == 0.0 and to.glaze == 0.0)
}

fn frosted_tips(tab: BrowserTab, night: Night) -> Int {
  bare_tips(night).count(((from, to)) => is_frosted(tab, from, to))
}

test "frost spreads over every twig as the sun rises, leaves the ice blue, and counts for nothing" {
  set_time_limit(180s)
  tab = open_game()
  bare = Night(Kind.crabapple.grow())
  expect frosted_tips(tab, bare) == 0
  glaze_crabapple(tab)
  var night = bare
  for x in [452, 117, 550, 557, 552] { night = hint.after(night, Aim { x }) }
  wait(1s)
  expect 0 < frosted_tips(tab, night) < bare_tips(night).size
  wait(4s)
  expect frosted_tips(tab, night) == bare_tips(night).size and bare_tips(night).size > 40
  expect drops(tab) == [0, night.burden.ice.size, night.ground.size]

  // A glint may be passing over one or two.
  icicles = night.course.boughs.flat_map(bough => bough.pegs.filter(peg => peg.icicle > 20.0))
  colors =
    icicles.map(peg => painted_at(tab, peg.at.toward(peg.icicle_tip(), 0.4) + vector.xy(1.0, 0.0)))
  expect colors.size > 0 and colors.count(color => color.b > color.r + 60) * 2 > colors.size

  // The sky takes a second to darken, but a new night has no frost.
  tab.click("Start over")
  wait(250ms)
  expect frosted_tips(tab, bare) == 0
}
