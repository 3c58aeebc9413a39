// Presses Undo once too often in the page, and then Redo.
import test_tabs { BrowserTab, css, role, wait }
import ./driving { card, click_at, drops, let_freeze, open_game, rain_at, standing }

with test_tabs

fn undo_times(tab: BrowserTab, times: Int) {
  for _ in 0..times { tab.click("Undo") }
}

fn expect_best_of_five(tab: BrowserTab) {
  expect tab.has_text(role(:status), "Sunrise") and tab.is_visible(role(:img, "3 of 3 stars"))
  expect card(tab, :crabapple) == ["Best 5 · par 6"]
}

test "Undos are redone one at a time, and play goes on to three stars" {
  set_time_limit(180s)
  tab = open_game()
  rain_at(tab, [452.0, 117.0, 550.0])
  expect tab.is_disabled("Redo")
  undo_times(tab, 2)
  expect standing(tab) == "Crabapple, 1 burst, 1 of 3 sealed" and drops(tab) == [0, 10, 0]
  tab.click("Redo")
  expect standing(tab) == "Crabapple, 2 bursts, 2 of 3 sealed" and drops(tab) == [0, 20, 0]
  tab.press("y")
  expect standing(tab).contains(", 3 bursts") and drops(tab) == [0, 30, 0]
  expect tab.is_disabled("Redo")
  rain_at(tab, [557.0, 552.0])
  expect_best_of_five(tab)
}

test "a burst forgets what there was to redo" {
  set_time_limit(120s)
  tab = open_game()
  rain_at(tab, [452.0, 117.0])
  tab.click("Undo")
  rain_at(tab, [580.0])
  expect tab.is_disabled("Redo")
  tab.press("y")
  expect standing(tab) == "Crabapple, 2 bursts, 1 of 3 sealed" and drops(tab) == [0, 20, 0]
}

test "Redo brings back a snap that was taken back, and can be undone again" {
  set_time_limit(180s)
  tab = open_game()
  rain_at(tab, List.filled(7, 250.0))
  expect drops(tab) == [0, 29, 41]
  tab.click("Take it back")
  expect standing(tab).contains(", 6 bursts") and drops(tab) == [0, 55, 5]
  tab.click("Redo")
  expect tab.is_visible("The limb snapped")
  expect standing(tab).contains(", 7 bursts") and drops(tab) == [0, 29, 41]
  tab.click("Undo")
  expect standing(tab).contains(", 6 bursts") and drops(tab) == [0, 55, 5]
}

test "one Redo reverses an Undo that took back two bursts" {
  set_time_limit(180s)
  tab = open_game()
  rain_at(tab, List.filled(6, 250.0))
  click_at(tab, 250.0)
  wait(1s)
  click_at(tab, 250.0)
  let_freeze(tab)
  frozen = drops(tab)
  expect tab.is_visible("The limb snapped")
  tab.click("Undo")
  expect standing(tab).contains(", 6 bursts")
  tab.click("Redo")
  expect standing(tab).contains(", 8 bursts") and tab.is_visible("The limb snapped")
  expect drops(tab) == frozen and tab.is_disabled("Redo")
}

test "drops that were falling at the Undo are found frozen, and can bring the sunrise" {
  set_time_limit(180s)
  tab = open_game()
  rain_at(tab, [452.0, 117.0, 550.0, 557.0])
  click_at(tab, 552.0)
  expect drops(tab)[0] == 10
  tab.click("Undo")
  expect standing(tab).contains(", 4 bursts") and drops(tab) == [0, 40, 0]
  tab.click("Redo")
  expect drops(tab) == [0, 50, 0]
  expect_best_of_five(tab)
  expect tab.is_disabled("Undo") and tab.is_disabled("Redo")
}

test "a Start over can be redone, and a new one forgets what there was to redo" {
  set_time_limit(120s)
  tab = open_game()
  rain_at(tab, [452.0, 117.0])
  tab.click("Start over")
  tab.click("Undo")
  expect standing(tab) == "Crabapple, 2 bursts, 2 of 3 sealed"
  tab.click("Redo")
  expect standing(tab) == "Crabapple, 0 bursts, 0 of 3 sealed" and drops(tab) == [0, 0, 0]
  undo_times(tab, 2)
  expect standing(tab) == "Crabapple, 1 burst, 1 of 3 sealed" and tab.is_enabled("Redo")
  tab.click("Start over")
  expect tab.is_disabled("Redo")
}

test "Help lists Redo's key" {
  tab = open_game()
  tab.click("Help")
  row = tab.texts(css(".shortcuts dt")).find("Redo") else panic("Redo isn't listed")
  expect tab.texts(css(".shortcuts dd"))[row] == "Y"
}
