import test_tabs { BrowserTab, TestColor, css, wait }
import ./aids { Aids }
import ./driving { click_at, drops, let_freeze, open_game, painted_at, rain_at, score_line, stage }
import ./paint/wreck
import ./reading { read_tag }
import ./rules/aim { Aim }
import ./rules/burden
import ./rules/coat
import ./rules/night { Night }
import ./rules/orchard { Kind }
import ./rules/strain { Gauge }
import ./rules/vector { Vector }
import ./tag_layout

with test_tabs

// The same bursts on the same tree, with no page.
fn replay(xs: [aim.CloudX]) -> Night {
  var night = Night(Kind.crabapple.grow())
  for x in xs {
    _ = night.release(Aim { x })
    night.settle()
  }

  night
}

test "a bare tree has nothing to count" {
  tab = open_game()
  expect tab.texts(css(".score p")) == ["0 bursts · par 6", "0 of 3 sealed", "No ice on the tree"]
  expect tab.count(css(".berries li")) == 3 and tab.count(css(".sealed")) == 0
}

test "rain on the first berry seals it, and the score and the picture both say so" {
  tab = open_game()
  click_at(tab, 128.0)
  let_freeze(tab)
  wait(2s)
  night = replay([128])
  expect tab.texts(css(".score p"))[..2] == ["1 burst · par 6", "1 of 3 sealed"]
  expect tab.attribute(css(".berries li:first-child.sealed svg"), "aria-label")
    == "6 of 6 sides iced"
  expect drops(tab) == [0, night.burden.ice.size, night.ground.size]

  // Just beside a berry there's its red glow, or else its pale shell.
  beside =
    List.filled_by(3, berry => night.course.berry_center(night.tree, berry) + vector.xy(13.0, 0.0))
  expect beside.map(at => painted_at(tab, at).b > 180) == [true, false, false]
}

// The color at the top edge of a branch's tag, which is clear of its lettering.
fn tag_color(tab: BrowserTab, night: Night, gauges: [Gauge], branch: Size) -> TestColor {
  tags = tag_layout.arrange(night, gauges, 11.0, gauges.size > 10)
  tag = tags.first_where(it => it.gauge.branch == branch) else panic("it has no tag")
  painted_at(tab, tag.area.center() - vector.xy(0.0, 5.8))
}

test "the riskiest branch is named with its load and limit, and is tagged on the tree" {
  set_time_limit(120s)
  tab = open_game()
  for _ in 0..5 {
    click_at(tab, 260.0)
    let_freeze(tab)
    wait(2s)
  }

  tab.point_at(stage, 28.0, 400.0)
  wait(500ms)
  night = replay([260, 260, 260, 260, 260])
  limb = 5
  load = night.burden.ice.count(piece => burden.carries(night.burden.limbs, limb, piece.branch))
  expect 18 <= load <= 25
  expect tab.texts(css(".strain.heavy p > *")) == ["Riskiest limb", "{load} of 35 drops"]
  filled = tab.bounding_box(css(".bar div")).width / tab.bounding_box(css(".bar")).width
  expect filled.is_near(F64(load) / 35.0, 0.02)
  color = tag_color(tab, night, strain.shown(night.burden, none, false), limb)
  expect (color.r, color.g, color.b) == (0xff, 0xc3, 0x5c)
}

test "a branch that one more burst could snap turns red, and the warning gives its tag" {
  set_time_limit(120s)
  tab = open_game()
  for _ in 0..7 {
    click_at(tab, 260.0)
    let_freeze(tab)
    wait(2s)
  }

  tab.point_at(stage, 28.0, 400.0)
  wait(500ms)
  night = replay(List.filled(7, 260))
  limb = 5
  expect tab.texts(css(".strain.critical b")) == ["26 of 35 drops"]
  expect tab.texts(css(".advice p"))
    == ["Careful. One more burst could snap the limb that's tagged 26/35."]
  color = tag_color(tab, night, strain.shown(night.burden, none, false), limb)
  expect (color.r, color.g, color.b) == (0xff, 0x7a, 0x59)
  vein = painted_at(tab, night.course.peg(limb, 1).at)
  expect vein.r > vein.b + 40
}

test "tags of each color, and those of bare branches, read as the figures that decide a snap" {
  set_time_limit(180s)
  tab = open_game()
  xs: List<aim.CloudX> = [250, 250, 250, 250, 250, 250, 600, 600, 560]
  rain_at(tab, xs.map(x => F64(x)))
  tab.click("Limits")
  tab.point_at(stage, 28.0, 400.0)
  tab.resize(1060, 740, pixel_ratio: reading.pixel_ratio)
  wait(500ms)
  night = replay(xs)
  tags = Aids(night, Aim { x: 28 }, true, 11.0).tags
    .filter(it => it.gauge.load > 0 or it.gauge.branch < 12)
  var seen = ""
  for tag in tags {
    branch = tag.gauge.branch
    load = night.burden.ice.count(piece => burden.carries(night.burden.limbs, branch, piece.branch))
    limit = night.tree.branches[branch].limit
    text = read_tag(tab, tag.area)
    expect text == (if load == 0 { "{limit}" } else { "{load}/{limit}" })
    seen.add(text)
  }

  expect "0123456789/".bytes.all(character => seen.bytes.has(character))
  expect strain.Level.all.all(level => tags.any(tag => tag.gauge.level() == level))
  expect tags.any(tag => tag.gauge.load == 0)
}

test "after a snap, the score names what snapped and its limit, with a full red bar" {
  set_time_limit(120s)
  tab = open_game()
  rain_at(tab, List.filled(7, 250.0))
  expect tab.texts(css(".strain p > *")) == ["Snapped limb", "limit 35 drops"]
  expect tab.bounding_box(css(".strain.critical .bar div")) == tab.bounding_box(css(".bar"))
}

test "Limits tags every branch, until it's pressed again" {
  tab = open_game()
  night = replay([])
  gauges = strain.shown(night.burden, none, true)
  far_twig = 51
  expect tag_color(tab, night, gauges, far_twig).a < 100
  tab.click("Limits")
  wait(500ms)
  expect tag_color(tab, night, gauges, far_twig).a > 180
  tab.click("Limits")
  wait(500ms)
  expect tag_color(tab, night, gauges, far_twig).a < 100
}

test "an icicle is painted where the rain would meet it" {
  tab = open_game()
  click_at(tab, 260.0)
  let_freeze(tab)
  wait(2s)
  pegs = replay([260]).course.boughs.flat_map(bough => bough.pegs)
  longest = pegs.max_by(peg => peg.icicle) else panic("no pegs")
  color = painted_at(tab, longest.at.toward(longest.icicle_tip(), 0.6))
  expect longest.icicle > 15.0 and color.b > 240 and color.a > 180
}

test "aiming at a twig tags the limb that it grows from" {
  tab = open_game()
  night = replay([])
  gauges = strain.shown(night.burden, Aim { x: 260 }.trace(night.world()).branch, false)
  limb = 5
  tab.point_at(stage, 28.0, 400.0)
  wait(500ms)
  bare = tag_color(tab, night, gauges, limb)
  tab.point_at(stage, 260.0, 400.0)
  wait(500ms)
  expect tag_color(tab, night, gauges, limb) != bare
}

test "a berry that's partly iced shows which sides are left, and doesn't count" {
  // The second of these is one side short.
  (x, berry, fewest) = each((580, 2, 1), (448, 1, 5))
  tab = open_game()
  click_at(tab, F64(x))
  let_freeze(tab)
  wait(2s)
  night = replay([x])
  covered =
    List.filled_by(6, side => night.burden.ice.any(piece => piece.seat == :berry(berry, side)))
  count = covered.count(it => it)
  expect fewest <= count < 6 and tab.is_visible("0 of 3 sealed") and tab.count(css(".sealed")) == 0
  expect tab.attribute(css(".berries li:nth-child({berry + 1}) .coat"), "stroke-dasharray")
    == "{count} 6"

  // A bead is blue, and the fruit under a bare side is red.
  center = night.course.berry_center(night.tree, berry)
  colors = List.filled_by(6, side => painted_at(tab, center + coat.offset(F64(side)) * 0.7))
  expect colors.map(color => color.b > color.r) == covered
}

fn is_ringed(tab: BrowserTab, center: Vector) -> Bool {
  [-25.5, 25.5].all(across => {
    color = painted_at(tab, center + vector.xy(across, 0.0))
    color.a == 255 and color.r > 240 and color.g > color.b + 50
  })
}

// The x of each berry that has a ring round it.
fn ringed_berries(tab: BrowserTab, night: Night) -> List<Int> {
  wait(500ms)
  places = List.filled_by(night.tree.berries.size, berry => wreck.berry_place(night, berry))
  places.filter(at => is_ringed(tab, at)).map(at => at.x.round().to_int_clamped())
}

fn score_berry(place: Int) -> Text { css(".berries li:nth-child({place}) button") }

test "pointing at a berry in the score, tapping it or focusing it rings it alone, and rains on none" {
  set_time_limit(120s)
  tab = open_game()
  bare = replay([])
  expect ringed_berries(tab, bare) == []
  tab.hover(score_berry(3))
  expect ringed_berries(tab, bare) == [553]
  tab.hover(stage)
  expect ringed_berries(tab, bare) == []
  tab.tap(score_berry(3))
  expect ringed_berries(tab, bare) == [553]

  // The pointer and the focus can be on different berries.
  tab.hover(score_berry(2))
  expect ringed_berries(tab, bare) == [448]
  tab.focus(score_berry(1))
  tab.press("space")
  expect ringed_berries(tab, bare) == [128]
  tab.press("left")
  expect ringed_berries(tab, bare) == [] and score_line(tab) == "0 bursts · par 6"
}

test "a berry that has fallen with its branch is ringed where it lies" {
  set_time_limit(120s)
  tab = open_game()
  rain_at(tab, List.filled(7, 150.0))
  broken = replay(List.filled(7, 150))
  tab.hover(score_berry(1))
  wait(500ms)
  expect wreck.berry_place(broken, 0).y > 600.0 and is_ringed(tab, wreck.berry_place(broken, 0))
  expect not is_ringed(tab, broken.course.berry_center(broken.tree, 0))
}
