import test_tabs { wait }
import ./driving { click_at, drops, let_freeze, open_game, painted_at, stage }
import ./rules/vector { xy }

with test_tabs

test "the cloud follows the pointer" {
  tab = open_game()
  tab.point_at(stage, 120.0, 500.0)
  wait(500ms)
  expect painted_at(tab, xy(120.0, 45.0)).a == 255 and painted_at(tab, xy(380.0, 45.0)).a == 0
}

test "a click beside the tree puts ten drops on the ground there" {
  tab = open_game()
  expect drops(tab) == [0, 0, 0] and painted_at(tab, xy(28.0, 703.0)).a < 100
  click_at(tab, 28.0)
  expect drops(tab) == [10, 0, 0]
  let_freeze(tab)
  expect drops(tab) == [0, 0, 10] and painted_at(tab, xy(28.0, 703.0)).a > 200
}

// The first drop falls for 1.66 seconds, and the last one leaves the cloud 0.38 seconds after it.
test "the rain keeps time with the clock" {
  tab = open_game()
  click_at(tab, 28.0)
  wait(1.25s)
  expect drops(tab) == [10, 0, 0]
  wait(1.25s)
  expect drops(tab) == [0, 0, 10]
}

test "a drag throws the rain sideways, into the tree" {
  tab = open_game()
  tab.point_at(stage, 28.0, 400.0)
  tab.pointer_down()
  tab.point_at(stage, 300.0, 400.0)
  expect drops(tab) == [0, 0, 0]
  tab.pointer_up()
  let_freeze(tab)
  expect drops(tab)[1] > 0 and drops(tab).sum() == 10
}

test "a double click releases one burst" {
  tab = open_game()
  tab.double_click(stage)
  expect drops(tab) == [10, 0, 0]
}

test "a right click or an interrupted touch releases nothing" {
  tab = open_game()
  tab.right_click(stage)
  tab.finger_down(stage, 200.0, 400.0)
  tab.cancel_touch()
  expect drops(tab) == [0, 0, 0]
  tab.tap(stage)
  expect drops(tab) == [10, 0, 0]
}

test "a second finger neither moves the cloud nor releases it" {
  tab = open_game()
  tab.finger_down(stage, 28.0, 400.0)
  tab.finger_down(stage, 380.0, 400.0, finger: 2)
  tab.finger_move(stage, 400.0, 400.0, finger: 2)
  tab.finger_up(finger: 2)
  expect drops(tab) == [0, 0, 0]
  tab.finger_up()
  let_freeze(tab)
  expect drops(tab) == [0, 0, 10]
}

test "a drag that's left for another window releases nothing" {
  tab = open_game()
  tab.point_at(stage, 28.0, 400.0)
  tab.pointer_down()
  tab.hide()
  tab.show()
  tab.pointer_up()
  expect drops(tab) == [0, 0, 0]
}

test "the rain is straight again after a slanted burst" {
  tab = open_game()
  tab.point_at(stage, 28.0, 400.0)
  tab.pointer_down()
  tab.point_at(stage, 300.0, 400.0)
  tab.pointer_up()
  tab.click("Undo")
  click_at(tab, 28.0)
  let_freeze(tab)
  expect drops(tab) == [0, 0, 10]
}
