import test_tabs { BrowserTab, css, role, wait }
import ./driving { choose, click_at, drops, glaze_crabapple, open_game, rain_at }

with test_tabs

// The tree's name, its bursts and its berries, as in "Rowan, 1 burst, 0 of 4 sealed".
fn standing(tab: BrowserTab) -> Text {
  parts = tab.texts(css(".score :is(h2, p)"))
  "{parts[0]}, {parts[1].cut_text(" · ").0}, {parts[2]}"
}

fn reload(tab: BrowserTab) {
  tab.reload()
  tab.set_frame_rate(4)
  wait(250ms)
}

// What a tree's card in Trees says under its name.
fn card(tab: BrowserTab, kind: Kind) -> List<Text> {
  tab.click("Trees")
  lines = tab.texts(css(".trees button:nth-child({Int(kind) + 1}) small"))
  tab.click("Close")
  wait(1s)
  lines
}

test "a half-done tree outlasts a reload, and can be taken back and played on to the sunrise" {
  set_time_limit(180s)
  tab = open_game()
  rain_at(tab, [452.0, 117.0])
  reload(tab)
  expect standing(tab) == "Crabapple, 2 bursts, 2 of 3 sealed" and drops(tab) == [0, 20, 0]
  tab.click("Undo")
  expect standing(tab) == "Crabapple, 1 burst, 1 of 3 sealed"
  rain_at(tab, [117.0, 550.0, 557.0, 552.0])
  expect tab.has_text(role(:status), "in 5 bursts") and tab.is_visible(role(:img, "3 of 3 stars"))
}

test "drops that were falling at a reload are found frozen, and can bring the sunrise" {
  set_time_limit(180s)
  tab = open_game()
  click_at(tab, 452.0)
  expect drops(tab) == [10, 0, 0]
  reload(tab)
  expect standing(tab) == "Crabapple, 1 burst, 1 of 3 sealed" and drops(tab) == [0, 10, 0]
  rain_at(tab, [117.0, 550.0, 557.0])
  click_at(tab, 552.0)
  reload(tab)
  expect tab.has_text(role(:status), "Sunrise") and card(tab, :crabapple) == ["Best 5 · par 6"]

  // The sunrise has ended that night, and no key brings it back.
  for key in ["z", "left", "space"] { tab.press(key) }
  reload(tab)
  expect standing(tab) == "Rowan, 0 bursts, 0 of 4 sealed"
  choose(tab, :crabapple)
  expect standing(tab) == "Crabapple, 0 bursts, 0 of 3 sealed"
}

test "a snap outlasts a reload, even one that was still to come, and can be taken back" {
  set_time_limit(180s)
  tab = open_game()
  rain_at(tab, List.filled(6, 250.0))
  if each(true, false) { rain_at(tab, [250.0]) } else { click_at(tab, 250.0) }
  reload(tab)
  expect tab.is_visible("The limb snapped") and drops(tab) == [0, 29, 41]
  tab.click("Take it back")
  expect standing(tab).contains(", 6 bursts") and drops(tab) == [0, 55, 5]
}

test "Undo and Start over outlast a reload, which returns to the tree even if it's bare" {
  set_time_limit(120s)
  tab = open_game()
  choose(tab, :hawthorn)
  reload(tab)
  rain_at(tab, [28.0, 28.0, 28.0])
  for (keys, bursts) in [("z", "2 bursts"), ("r z", "2 bursts"), ("r", "0 bursts")] {
    for key in keys.split(' ') { tab.press(key) }
    reload(tab)
    expect standing(tab) == "Hawthorn, {bursts}, 0 of 4 sealed"
  }
}

test "a kept night that can't be read starts bare, and costs no score or other tree" {
  set_time_limit(180s)
  tab = open_game()
  glaze_crabapple(tab)
  choose(tab, :elder)
  rain_at(tab, [28.0])
  on_the_elder = drops(tab)
  choose(tab, :rowan)
  rain_at(tab, [300.0])
  kept = tab.stored(:local, "night/rowan") else panic("nothing was kept")
  for spoiled in [
    "oops",
    "",
    "null",
    kept.first_bytes(kept.size - 1),
    kept.replace("300", "3000"),
    kept.replace(`"pause":0`, `"pause":-1`),
    kept.replace("]", ",") + kept.replace("[", ""),
  ] {
    tab.store(:local, "night/rowan", spoiled)
    reload(tab)
    expect standing(tab) == "Rowan, 0 bursts, 0 of 4 sealed" and tab.is_disabled("Undo")
    click_at(tab, 300.0)
    expect drops(tab) == [10, 0, 0] and tab.stored(:local, "night/rowan") == kept
  }

  expect card(tab, :crabapple) == ["Best 5 · par 6"]
  choose(tab, :elder)
  expect drops(tab) == on_the_elder and on_the_elder.sum() == 10
}
