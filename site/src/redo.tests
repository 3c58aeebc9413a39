// Presses Undo once too often in the page, and then Redo.
import test_tabs { BrowserTab, css, role, wait }
import ./driving {
  advice, ask, card, choose, click_at, drops, let_freeze, open_game, painted_at, rain_at, reload,
  score_line, stage, standing,
}
import ./rules/vector { xy }

with test_tabs

fn undo_times(tab: BrowserTab, times: Int) {
  for _ in 0..times { tab.click("Undo") }
}

fn expect_best_of_five(tab: BrowserTab) {
  expect tab.has_text(role(:status), "Sunrise") and tab.is_visible(role(:img, "3 of 3 stars"))
  expect card(tab, :crabapple) == ["Best 5 · par 6"]
}

test "Undos are redone one at a time, and play goes on to three stars" {
  set_time_limit(180s)
  tab = open_game()
  rain_at(tab, [452.0, 117.0, 550.0])
  expect tab.is_disabled("Redo")
  undo_times(tab, 2)
  expect standing(tab) == "Crabapple, 1 burst, 1 of 3 sealed" and drops(tab) == [0, 10, 0]
  tab.click("Redo")
  expect standing(tab) == "Crabapple, 2 bursts, 2 of 3 sealed" and drops(tab) == [0, 20, 0]
  tab.press("y")
  expect standing(tab).contains(", 3 bursts") and drops(tab) == [0, 30, 0]
  expect tab.is_disabled("Redo")
  rain_at(tab, [557.0, 552.0])
  expect_best_of_five(tab)
}

test "a burst forgets what there was to redo" {
  set_time_limit(120s)
  tab = open_game()
  rain_at(tab, [452.0, 117.0])
  tab.click("Undo")
  rain_at(tab, [580.0])
  expect tab.is_disabled("Redo")
  tab.press("y")
  expect standing(tab) == "Crabapple, 2 bursts, 1 of 3 sealed" and drops(tab) == [0, 20, 0]
}

test "Redo brings back a snap that was taken back, and can be undone again" {
  set_time_limit(180s)
  tab = open_game()
  rain_at(tab, List.filled(7, 250.0))
  expect drops(tab) == [0, 29, 41]
  tab.click("Take it back")
  expect standing(tab).contains(", 6 bursts") and drops(tab) == [0, 55, 5]
  tab.click("Redo")
  expect tab.is_visible("The limb snapped")
  expect standing(tab).contains(", 7 bursts") and drops(tab) == [0, 29, 41]
  tab.click("Undo")
  expect standing(tab).contains(", 6 bursts") and drops(tab) == [0, 55, 5]
}

test "one Redo reverses an Undo that took back two bursts" {
  set_time_limit(180s)
  tab = open_game()
  rain_at(tab, List.filled(6, 250.0))
  click_at(tab, 250.0)
  wait(1s)
  click_at(tab, 250.0)
  let_freeze(tab)
  frozen = drops(tab)
  expect tab.is_visible("The limb snapped")
  tab.click("Undo")
  expect standing(tab).contains(", 6 bursts")
  tab.click("Redo")
  expect standing(tab).contains(", 8 bursts") and tab.is_visible("The limb snapped")
  expect drops(tab) == frozen and tab.is_disabled("Redo")
}

test "drops that were falling at the Undo are found frozen, and can bring the sunrise" {
  set_time_limit(180s)
  tab = open_game()
  rain_at(tab, [452.0, 117.0, 550.0, 557.0])
  click_at(tab, 552.0)
  expect drops(tab)[0] == 10
  tab.click("Undo")
  expect standing(tab).contains(", 4 bursts") and drops(tab) == [0, 40, 0]
  tab.click("Redo")
  expect drops(tab) == [0, 50, 0]
  expect_best_of_five(tab)
  expect tab.is_disabled("Undo") and tab.is_disabled("Redo")
}

test "a Start over can be redone, and a new one forgets what there was to redo" {
  set_time_limit(120s)
  tab = open_game()
  rain_at(tab, [452.0, 117.0])
  tab.click("Start over")
  tab.click("Undo")
  expect standing(tab) == "Crabapple, 2 bursts, 2 of 3 sealed"
  tab.click("Redo")
  expect standing(tab) == "Crabapple, 0 bursts, 0 of 3 sealed" and drops(tab) == [0, 0, 0]
  undo_times(tab, 2)
  expect standing(tab) == "Crabapple, 1 burst, 1 of 3 sealed" and tab.is_enabled("Redo")
  tab.click("Start over")
  expect tab.is_disabled("Redo")
}

test "each tree's Redo waits for it, and a reload keeps the night but forgets the Redo" {
  set_time_limit(180s)
  tab = open_game()
  rain_at(tab, [452.0, 117.0, 550.0])
  undo_times(tab, 2)
  choose(tab, :rowan)
  expect tab.is_disabled("Redo")
  click_at(tab, 300.0)
  tab.click("Undo")
  choose(tab, :crabapple)
  tab.click("Redo")
  expect standing(tab) == "Crabapple, 2 bursts, 2 of 3 sealed"
  choose(tab, :rowan)
  tab.click("Redo")
  expect standing(tab) == "Rowan, 1 burst, 0 of 4 sealed"
  choose(tab, :crabapple)
  expect tab.is_enabled("Redo")
  reload(tab)
  expect standing(tab) == "Crabapple, 2 bursts, 2 of 3 sealed" and drops(tab) == [0, 20, 0]
  expect tab.is_enabled("Undo") and tab.is_disabled("Redo")
}

test "the cloud, Limits, the dialogs and a Start over that's off leave Redo on offer" {
  set_time_limit(120s)
  tab = open_game()
  click_at(tab, 452.0)
  tab.click("Undo")
  for key in ["r", "z", "l", "t", "escape", "?", "y", "escape", "left"] { tab.press(key) }
  tab.point_at(stage, 120.0, 400.0)
  expect drops(tab) == [0, 0, 0]
  tab.press("y")
  expect drops(tab) == [0, 10, 0]

  // The cloud hasn't gone back to where it rained.
  wait(500ms)
  expect painted_at(tab, xy(120.0, 45.0)).a == 255 and painted_at(tab, xy(452.0, 45.0)).a == 0
}

test "the keys still work when the button that was last pressed has turned off" {
  tab = open_game()
  click_at(tab, 452.0)
  tab.click("Undo")
  tab.press("y")
  expect drops(tab) == [0, 10, 0]
  tab.press("z")
  tab.click("Redo")
  tab.press("z")
  expect drops(tab) == [0, 0, 0]
}

test "a hint between Undo and Redo goes, and costs the redone night its best score" {
  set_time_limit(180s)
  tab = open_game()
  rain_at(tab, [452.0, 117.0, 550.0])
  tab.click("Undo")
  expect ask(tab).starts_with("This burst")
  tab.click("Redo")
  expect not tab.is_visible("Rain here") and score_line(tab) == "3 bursts · par 6 · hinted"
  reload(tab)
  rain_at(tab, [557.0, 552.0])
  expect advice(tab).contains("Hints were used") and card(tab, :crabapple) == ["Glazed with hints"]
}

test "Redo waits on a tree when storage is full" {
  set_time_limit(120s)
  tab = open_game()
  rain_at(tab, [452.0, 117.0])
  tab.set_storage_full(true)
  tab.click("Undo")
  choose(tab, :rowan)
  choose(tab, :crabapple)
  tab.click("Redo")
  expect standing(tab) == "Crabapple, 2 bursts, 2 of 3 sealed"
}

test "Redo is forgotten once another tab has changed the night" {
  set_time_limit(120s)
  has_left = each(false, true)
  (first, second) = (open_game(), open_game())
  click_at(first, 452.0)
  first.click("Undo")
  click_at(second, 28.0)
  expect second.is_disabled("Redo")
  if has_left {
    choose(first, :rowan)
    choose(first, :crabapple)
  }

  first.press("y")
  reload(second)
  expect drops(first) == [0, 0, 10] and drops(second) == [0, 0, 10] and first.is_disabled("Redo")
}

test "Help lists Redo's key" {
  tab = open_game()
  tab.click("Help")
  row = tab.texts(css(".shortcuts dt")).find("Redo") else panic("Redo isn't listed")
  expect tab.texts(css(".shortcuts dd"))[row] == "Y"
}
