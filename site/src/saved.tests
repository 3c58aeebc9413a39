import test_tabs { BrowserTab, css, role, wait }
import ./driving {
  card, choose, click_at, drops, glaze_crabapple, open_game, rain_at, reload, score_line, standing,
}
import ./rules/aim { Aim }

with test_tabs

test "a half-done tree outlasts a reload, and can be taken back and played on to the sunrise" {
  set_time_limit(180s)
  tab = open_game()
  rain_at(tab, [452.0, 117.0])
  reload(tab)
  expect standing(tab) == "Crabapple, 2 bursts, 2 of 3 sealed" and drops(tab) == [0, 20, 0]
  tab.click("Undo")
  expect standing(tab) == "Crabapple, 1 burst, 1 of 3 sealed"
  rain_at(tab, [117.0, 550.0, 557.0, 552.0])
  expect tab.has_text(role(:status), "in 5 bursts") and tab.is_visible(role(:img, "3 of 3 stars"))
}

test "drops that were falling at a reload are found frozen, and can bring the sunrise" {
  set_time_limit(180s)
  tab = open_game()
  click_at(tab, 452.0)
  expect drops(tab) == [10, 0, 0]
  reload(tab)
  expect standing(tab) == "Crabapple, 1 burst, 1 of 3 sealed" and drops(tab) == [0, 10, 0]
  rain_at(tab, [117.0, 550.0, 557.0])
  click_at(tab, 552.0)
  reload(tab)
  expect tab.has_text(role(:status), "Sunrise") and card(tab, :crabapple) == ["Best 5 · par 6"]

  // The sunrise has ended that night, and no key brings it back.
  for key in ["z", "left", "space"] { tab.press(key) }
  reload(tab)
  expect standing(tab) == "Rowan, 0 bursts, 0 of 4 sealed"
  choose(tab, :crabapple)
  expect standing(tab) == "Crabapple, 0 bursts, 0 of 3 sealed"
}

test "each tree keeps its own night, and its card says how far that is" {
  set_time_limit(180s)
  tab = open_game()
  rain_at(tab, [452.0, 117.0])
  choose(tab, :rowan)
  expect drops(tab) == [0, 0, 0] and tab.is_disabled("Undo") and card(tab, :rowan).size == 1
  rain_at(tab, [300.0, 500.0])
  reload(tab)
  expect standing(tab) == "Rowan, 2 bursts, 0 of 4 sealed" and drops(tab)[1] == 20
  expect card(tab, :crabapple) == ["3 berries · par 6", "2 of 3 sealed"]
  expect card(tab, :rowan) == ["4 berries · par 8", "0 of 4 sealed"]
  choose(tab, :crabapple)
  rain_at(tab, [550.0, 557.0, 552.0])
  tab.click("Next tree")
  expect standing(tab) == "Rowan, 2 bursts, 0 of 4 sealed"
  choose(tab, :crabapple)
  expect drops(tab) == [0, 0, 0] and tab.is_disabled("Undo")
  expect card(tab, :crabapple) == ["Best 5 · par 6"]
  rain_at(tab, [452.0])
  expect card(tab, :crabapple) == ["Best 5 · par 6", "1 of 3 sealed"]
}

test "a snap outlasts a reload, even one that was still to come, and can be taken back" {
  set_time_limit(180s)
  tab = open_game()
  rain_at(tab, List.filled(6, 250.0))
  if each(true, false) { rain_at(tab, [250.0]) } else { click_at(tab, 250.0) }
  reload(tab)
  expect tab.is_visible("The limb snapped") and drops(tab) == [0, 29, 41]
  expect card(tab, :crabapple) == ["3 berries · par 6", "Snapped"]
  tab.click("Take it back")
  expect standing(tab).contains(", 6 bursts") and drops(tab) == [0, 55, 5]
}

test "Undo and Start over outlast a reload, which returns to the tree even if it's bare" {
  set_time_limit(120s)
  tab = open_game()
  choose(tab, :hawthorn)
  reload(tab)
  rain_at(tab, [28.0, 28.0, 28.0])
  for (keys, bursts) in [("z", "2 bursts"), ("r z", "2 bursts"), ("r", "0 bursts")] {
    for key in keys.split(' ') { tab.press(key) }
    reload(tab)
    expect standing(tab) == "Hawthorn, {bursts}, 0 of 4 sealed"
  }
}

test "a kept night that can't be read starts bare, and costs no score or other tree" {
  set_time_limit(180s)
  tab = open_game()
  glaze_crabapple(tab)
  choose(tab, :elder)
  rain_at(tab, [28.0])
  on_the_elder = drops(tab)
  choose(tab, :rowan)
  rain_at(tab, [300.0])
  kept = tab.stored(:local, "night/rowan") else panic("nothing was kept")
  for spoiled in [
    "oops",
    "",
    "null",
    kept.first_bytes(kept.size - 1),
    kept.replace("300", "3000"),
    kept.replace(`"pause":0`, `"pause":-1`),
    kept.replace("]", ",") + kept.replace("[", ""),
  ] {
    tab.store(:local, "night/rowan", spoiled)
    reload(tab)
    expect standing(tab) == "Rowan, 0 bursts, 0 of 4 sealed" and tab.is_disabled("Undo")
    click_at(tab, 300.0)
    expect drops(tab) == [10, 0, 0] and tab.stored(:local, "night/rowan") == kept
  }

  tab.store(:local, "night/hawthorn", "oops")
  expect card(tab, :crabapple) == ["Best 5 · par 6"] and card(tab, :hawthorn).size == 1
  choose(tab, :elder)
  expect drops(tab) == on_the_elder and on_the_elder.sum() == 10
}

test "on coming back to a tree, Undo still takes back its Start over and its bursts" {
  set_time_limit(120s)
  tab = open_game()
  rain_at(tab, [452.0, 117.0])
  tab.click("Start over")
  choose(tab, :rowan)
  click_at(tab, 300.0)
  choose(tab, :crabapple)
  for bursts in ["2 bursts, 2", "1 burst, 1", "0 bursts, 0"] {
    tab.click("Undo")
    expect standing(tab) == "Crabapple, {bursts} of 3 sealed"
  }

  expect tab.is_disabled("Undo")
}

test "a tree that was left with its winning drops in the air has its sunrise on coming back" {
  set_time_limit(180s)
  tab = open_game()
  choose(tab, :rowan)
  tab.store(:local, "night/rowan", json.encode(rowan_solution))
  choose(tab, :crabapple)
  rain_at(tab, [452.0, 117.0, 550.0, 557.0])
  click_at(tab, 552.0)
  choose(tab, :elder)
  wait(6s)
  expect tab.stored(:local, "records") is none and card(tab, :crabapple)[1] == "3 of 3 sealed"
  choose(tab, :crabapple)
  expect tab.has_text(role(:status), "in 5 bursts")

  // The rowan was left in the same way, so one sunrise follows the other.
  tab.click("Next tree")
  expect tab.has_text(role(:status), "in 4 bursts") and tab.stored(:local, "night/rowan") is none
  expect [card(tab, :crabapple), card(tab, :rowan)] == [["Best 5 · par 6"], ["Best 4 · par 8"]]
}

const rowan_solution: List<Burst> = [(596, -18), (675, 0), (178, 36), (65, 0)].map(
  ((x, slant)) => Burst { aim: Aim { x, slant }, pause: 1500 }
)

test "when storage is full, play goes on, and each tree keeps its night until there's room" {
  set_time_limit(180s)
  tab = open_game()
  rain_at(tab, [452.0])
  tab.set_storage_full(true)
  rain_at(tab, [117.0])
  choose(tab, :rowan)
  rain_at(tab, [300.0])
  choose(tab, :crabapple)
  expect standing(tab) == "Crabapple, 2 bursts, 2 of 3 sealed"
  rain_at(tab, [550.0, 557.0, 552.0])
  tab.click("Next tree")
  expect standing(tab) == "Rowan, 1 burst, 0 of 4 sealed"
  choose(tab, :crabapple)
  expect standing(tab) == "Crabapple, 0 bursts, 0 of 3 sealed"

  choose(tab, :rowan)
  tab.set_storage_full(false)
  rain_at(tab, [500.0])
  choose(tab, :crabapple)
  choose(tab, :rowan)
  expect standing(tab) == "Rowan, 2 bursts, 0 of 4 sealed"
  reload(tab)
  expect standing(tab) == "Rowan, 2 bursts, 0 of 4 sealed"
}

test "a tab that makes no move leaves the other's night alone, whatever else it goes on to do" {
  set_time_limit(180s)
  first = open_game()
  click_at(first, 452.0)
  second = open_game()
  second.click("Start over")
  click_at(second, 28.0)
  wait(500ms)
  click_at(second, 28.0)

  // The first tab's drops freeze after the second's bursts, and it leaves later still.
  wait(8s)
  expect standing(first) == "Crabapple, 1 burst, 1 of 3 sealed"
  if each(true, false) { reload(first) } else { choose(first, :rowan) }
  choose(first, :crabapple)
  expect drops(first) == [0, 0, 20]
  first.click("Undo")
  reload(second)
  expect drops(second) == [0, 0, 10]
}

test "each tab reloads on its own tree, and a new one opens on the tree that was last played" {
  set_time_limit(120s)
  (first, second) = (open_game(), open_game())
  choose(second, :elder)
  reload(first)
  expect standing(first).starts_with("Crabapple")
  choose(first, :rowan)
  reload(second)
  expect standing(second).starts_with("Old red elder")
    and standing(open_game()).starts_with("Rowan")
}

const log_of_452 = `[{"aim":{"x":452,"slant":0},"pause":0}]`

test "a night from before there were hints opens unhinted, and a hinted one opens hinted" {
  set_time_limit(120s)
  (text, line, progress) = each(
    (log_of_452, "1 burst · par 6", "1 of 3 sealed"),
    (`{"hinted":` + log_of_452 + "}", "1 burst · par 6 · hinted", "1 of 3 sealed · hinted"),
    (`{"hinted":[]}`, "0 bursts · par 6 · hinted", "0 of 3 sealed · hinted"),
  )
  tab = open_game()
  tab.store(:local, "night/crabapple", text)
  reload(tab)
  expect score_line(tab) == line and card(tab, :crabapple)[1] == progress
  choose(tab, :rowan)
  expect score_line(tab) == "0 bursts · par 8" and card(tab, :crabapple)[1] == progress
  choose(tab, :crabapple)
  tab.click("Start over")
  expect score_line(tab) == "0 bursts · par 6" and tab.stored(:local, "night/crabapple") is none
  expect tab.is_disabled("Start over")
  tab.click("Undo")
  expect score_line(tab) == line and tab.stored(:local, "night/crabapple") == text
}

test "a waiting night is found hinted if another tab has had a hint on it" {
  set_time_limit(120s)
  tab = open_game()
  rain_at(tab, [452.0])
  choose(tab, :rowan)
  tab.store(:local, "night/crabapple", `{"hinted":` + log_of_452 + "}")
  choose(tab, :crabapple)
  expect score_line(tab) == "1 burst · par 6 · hinted"
}
