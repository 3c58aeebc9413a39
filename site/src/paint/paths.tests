// Reads the trails back from the canvas.
import test_tabs { BrowserTab, wait }
import ../aids { Aids }
import ../driving { choose, click_at, crabapple_solution, open_game, painted_at, rain_at, stage }
import ../rules/aim { Aim }
import ../rules/night { Night }
import ../rules/orchard { Kind }
import ../rules/vector { xy }

with test_tabs

// Moves the cloud and its guide out of the way, and looks across the open sky under `x`.
fn has_trails_under(tab: BrowserTab, x: F64) -> Bool {
  tab.point_at(stage, 380.0, 400.0)
  wait(500ms)
  strongest =
    List.filled_by(20, step => painted_at(tab, xy(x - 10.0 + F64(step), 180.0)).a).max() else 0
  expect strongest < 100
  strongest > 30
}

type Ending = burst | undo | start_over | other_tree | reload

test "a burst leaves faint trails, until the next move" {
  set_time_limit(120s)
  ending = each(Ending.all)
  tab = open_game()
  expect not has_trails_under(tab, 117.0)
  rain_at(tab, [620.0, 117.0])
  expect has_trails_under(tab, 117.0)
  match ending {
    :burst => rain_at(tab, [250.0])
    :undo => tab.click("Undo")
    :start_over => tab.click("Start over")
    :other_tree => for kind in [Kind.rowan, :crabapple] { choose(tab, kind) }
    :reload => tab.reload()
  }

  expect not has_trails_under(tab, 117.0) and not has_trails_under(tab, 620.0)
  expect has_trails_under(tab, 250.0) == (ending == :burst)
}

test "a click that releases nothing leaves the trails as they are" {
  tab = open_game()
  click_at(tab, 117.0)
  click_at(tab, 250.0)
  wait(3s)
  expect has_trails_under(tab, 117.0) and not has_trails_under(tab, 250.0)
}

test "the trails go at sunrise" {
  set_time_limit(120s)
  tab = open_game()
  rain_at(tab, crabapple_solution[..4])
  click_at(tab, 552.0)
  wait(1s)
  expect has_trails_under(tab, 552.0)
  while not tab.is_visible("Next tree") { wait(250ms) }
  expect not has_trails_under(tab, 552.0)
}

// A reload leaves the picture as it was, but for the trails.
test "no trail shows on a tag" {
  set_time_limit(120s)
  tab = open_game()
  rain_at(tab, [380.0])
  var night = Night(Kind.crabapple.grow())
  expect night.release(Aim {})
  night.settle()
  boxes = Aids(night, Aim {}, false, 11.0).tags.map(tag => tag.area)
  places = boxes.flat_map(
    box => List.filled_by(box.width - 14, x => xy(F64(box.left + 7 + x), F64(box.top + 2)))
  )
  before = places.map(at => painted_at(tab, at))
  tab.reload()
  wait(500ms)
  expect places.size > 50 and places.map(at => painted_at(tab, at)) == before
}
