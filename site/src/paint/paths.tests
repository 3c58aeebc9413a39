// Reads the trails and the hints back from the canvas.
import test_tabs { BrowserTab, TestColor, wait }
import ../aids { Aids }
import ../driving {
  ask, choose, click_at, crabapple_solution, follow_hint, open_game, painted_at, rain_at, stage,
}
import ../rules/aim { Aim }
import ../rules/coat
import ../rules/hint { Hint, Side }
import ../rules/night { Night }
import ../rules/orchard { Kind }
import ../rules/vector { xy }

with test_tabs

// Moves the cloud and its guide out of the way, and looks across the open sky under `x`.
fn has_trails_under(tab: BrowserTab, x: F64) -> Bool {
  tab.point_at(stage, 380.0, 400.0)
  wait(500ms)
  strongest =
    List.filled_by(20, step => painted_at(tab, xy(x - 10.0 + F64(step), 180.0)).a).max() else 0
  expect strongest < 100
  strongest > 30
}

type Ending = burst | undo | redo | start_over | other_tree | reload

test "a burst leaves faint trails, until the next move" {
  set_time_limit(120s)
  ending = each(Ending.all)
  tab = open_game()
  expect not has_trails_under(tab, 117.0)
  rain_at(tab, [620.0, 117.0])
  expect has_trails_under(tab, 117.0)
  match ending {
    :burst => rain_at(tab, [250.0])
    :undo => tab.click("Undo")
    :redo => for button in ["Undo", "Redo"] { tab.click(button) }
    :start_over => tab.click("Start over")
    :other_tree => for kind in [Kind.rowan, :crabapple] { choose(tab, kind) }
    :reload => tab.reload()
  }

  expect not has_trails_under(tab, 117.0) and not has_trails_under(tab, 620.0)
  expect has_trails_under(tab, 250.0) == (ending == :burst)
}

test "a click that releases nothing leaves the trails as they are" {
  tab = open_game()
  click_at(tab, 117.0)
  click_at(tab, 250.0)
  wait(3s)
  expect has_trails_under(tab, 117.0) and not has_trails_under(tab, 250.0)
}

test "the trails go at sunrise" {
  set_time_limit(120s)
  tab = open_game()
  rain_at(tab, crabapple_solution[..4])
  click_at(tab, 552.0)
  wait(1s)
  expect has_trails_under(tab, 552.0)
  while not tab.is_visible("Next tree") { wait(250ms) }
  expect not has_trails_under(tab, 552.0)
}

// A reload leaves the picture as it was, but for the trails.
test "no trail shows on a tag" {
  set_time_limit(120s)
  tab = open_game()
  rain_at(tab, [380.0])
  var night = Night(Kind.crabapple.grow())
  expect night.release(Aim {})
  night.settle()
  boxes = Aids(night, Aim {}, false, 11.0).tags.map(tag => tag.area)
  places = boxes.flat_map(
    box => List.filled_by(box.width - 14, x => xy(F64(box.left + 7 + x), F64(box.top + 2)))
  )
  before = places.map(at => painted_at(tab, at))
  tab.reload()
  wait(500ms)
  expect places.size > 50 and places.map(at => painted_at(tab, at)) == before
}

fn is_green(color: TestColor) -> Bool { color.a > 100 and color.g > color.b + 25 }

// The strongest paint within a pixel of a place.
fn paint_near(tab: BrowserTab, at: Vector) -> TestColor {
  colors = [-1.0, 0.0, 1.0].map(across => painted_at(tab, at + xy(across, 0.0)))
  colors.max_by(color => color.a) else panic("no colors")
}

test "a hint shows its cloud, its ten paths and its sides, and the trails then lie where they were" {
  set_time_limit(180s)
  tab = open_game()
  rain_at(tab, [452.0, 117.0])
  expect has_trails_under(tab, 117.0)
  _ = ask(tab)
  expect not has_trails_under(tab, 117.0)
  night = hint.after(hint.after(Night(Kind.crabapple.grow()), Aim { x: 452 }), Aim { x: 117 })
  shown = Hint.of(night, Aim { x: 690, slant: -18 }) else panic("no hint")

  // The ghost can be seen through, and the player's own cloud has moved to 380.
  ghost = painted_at(tab, xy(690.0, 45.0))
  expect is_green(ghost) and ghost.a < 200 and painted_at(tab, xy(380.0, 45.0)).a == 255
  in_the_sky = shown.paths.flat_map(path => [path[10], path[30]])
  expect in_the_sky.size == 20 and in_the_sky.all(at => is_green(paint_near(tab, at)))
  expect shown.paths.all(path => is_green(painted_at(tab, path[path.size - 1])))
  for berry in 0..3 {
    for side in 0..coat.sides {
      bead = night.course.berry_center(night.tree, berry) + coat.offset(F64(side)) * 1.15
      expect is_green(painted_at(tab, bead)) == shown.sides.has(Side { berry, side })
    }
  }

  follow_hint(tab)
  expect painted_at(tab, xy(690.0, 45.0)).a == 0
  expect in_the_sky.all(at => 25 < paint_near(tab, at).a < 100)
}
