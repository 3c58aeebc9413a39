import test_tabs { css, open_tab, wait }
import ./driving { drops, let_freeze, open_game, stage }

with test_tabs

test "the page opens on a dark tree under a blue sky" {
  tab = open_tab("/")
  tab.resize(1060, 740)
  wait(100ms)
  sky = tab.color_at(css("#backdrop"), 400.0, 300.0)
  expect sky.b > sky.r + 50
  trunk = tab.color_at(css("#scene"), 680.0, 680.0)
  expect (trunk.r, trunk.g, trunk.b, trunk.a) == (13, 13, 30, 255)
}

test "the controls fit small windows, and keep clear of the tree" {
  set_time_limit(120s)
  (width, height) = each((360, 640), (390, 844), (844, 390), (1280, 600))
  tab = open_game()
  tab.resize(width, height)
  boxes = [".score", ".advice", "nav", "#stage"].map(part => tab.bounding_box(css(part)))
  for index, box in boxes {
    expect box.x >= 0.0 and box.x + box.width <= F64(width) and box.y + box.height <= F64(height)
    expect boxes[..index].all(other => not other.overlaps(box))
  }
}

test "on a phone, a tap puts the cloud over the finger" {
  tab = open_game()
  tab.resize(380, 800)
  tab.finger_down(stage, 14.0, 300.0)
  tab.finger_up()
  let_freeze(tab)

  // The scene is at half size, so a puddle lies 17 to 20 pixels above the foot of the stage.
  box = tab.bounding_box(stage)
  expect drops(tab) == [0, 0, 10]
  rows = [19.5, 18.5, 17.5].map(up => tab.color_at(css("#scene"), 14.0, box.y + box.height - up))
  expect rows.any(color => color.a > 200)
}

test "nothing that's pressed at random makes the page panic" {
  set_time_limit(180s)
  open_game().run_random_steps(40)
}
