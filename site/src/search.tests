// Asks for hints in the page. Each search is a whole one, so these tests are slow.
import json
import test_tabs { BrowserTab, css, role, wait }
import ./driving {
  advice, ask, await_answer, card, choose, click_at, crabapple_solution, drops, follow_hint,
  glaze_crabapple, let_freeze, looking, open_game, rain_at, reload, score_line, stage, went_on,
}
import ./rules/night { Burst }
import ./rules/orchard { Kind }

with test_tabs

fn promise(sides: Int) -> Text { "This burst ices {sides} more sides, and snaps nothing." }

// The aims that an unfinished hinted night has been saved with, such as "690/-18".
fn aims_released(tab: BrowserTab) -> List<Text> {
  text = tab.stored(:local, "night/crabapple")?.strip_prefix(`{"hinted":`)?.strip_suffix("}")
    else panic("not hinted")
  log = json.try_decode<List<Burst>>(text) else panic("no log")
  log.map(it => "{it.aim.x}/{it.aim.slant}")
}

fn aims_tried(tab: BrowserTab) -> Int {
  tab.attribute(role(:progressbar), "value")?.to_int() else panic("no progress")
}

test "a hint changes nothing but the price, and Rain here releases it wherever the cloud is" {
  set_time_limit(180s)
  tab = open_game()
  expect ask(tab) == promise(6)
  expect score_line(tab) == "0 bursts · par 6 · hinted" and drops(tab) == [0, 0, 0]
  expect tab.is_disabled("Undo") and tab.is_enabled("Start over")
  tab.click("Hint")
  tab.press("z")
  expect advice(tab) == promise(6)

  tab.point_at(stage, 600.0, 400.0)
  follow_hint(tab)
  expect aims_released(tab) == ["110/0"] and score_line(tab) == "1 burst · par 6 · hinted"
  expect tab.is_visible("1 of 3 sealed") and drops(tab) == [0, 10, 0]
  expect not tab.is_visible("Rain here")
}

fn win_by_hints(tab: BrowserTab) {
  for sides in [6, 6, 4] {
    expect ask(tab) == promise(sides)
    follow_hint(tab)
  }

  expect ask(tab) == promise(2)
  tab.click("Rain here")
  expect aims_released(tab) == ["110/0", "450/0", "690/-18", "700/-18"]
  let_freeze(tab)
  wait(7s)
  expect advice(tab).contains("Hints were used") and tab.is_visible(role(:img, "1 of 3 stars"))
  expect drops(tab) == [0, 39, 1] and tab.is_disabled("Hint")
}

fn stars_in_trees(tab: BrowserTab) -> Int {
  tab.click("Trees")
  stars = tab.count(css(".trees .earned"))
  tab.click("Close")
  wait(1s)
  stars
}

test "hints alone glaze the crabapple for one star, and never touch its best score" {
  set_time_limit(600s)
  tab = open_game()
  win_by_hints(tab)
  expect card(tab, :crabapple) == ["Glazed with hints"] and stars_in_trees(tab) == 1
  reload(tab)
  expect tab.texts(css(".score h2")) == ["Rowan"]
  choose(tab, :crabapple)
  glaze_crabapple(tab)
  expect card(tab, :crabapple) == ["Best 5 · par 6"] and stars_in_trees(tab) == 3
  tab.click("Start over")
  win_by_hints(tab)
  expect card(tab, :crabapple) == ["Best 5 · par 6"] and stars_in_trees(tab) == 3
}

test "a hint for one side comes before the warning, and leaves the tree whole" {
  set_time_limit(180s)
  tab = open_game()
  rain_at(tab, [452.0, 117.0] + List.filled(9, 520.0))
  expect drops(tab) == [0, 80, 30] and advice(tab).starts_with("Careful.")
  expect ask(tab) == "This burst ices 1 more side, and snaps nothing."
  follow_hint(tab)
  expect aims_released(tab).last() == "440/18"
    and drops(tab) == [0, 85, 35]
    and tab.is_enabled("Hint")
}

test "a search that finds nothing says so and is free, and Undo can open a way" {
  set_time_limit(180s)
  tab = open_game()
  rain_at(tab, [452.0, 117.0] + List.filled(8, 580.0))
  no_way = "I found no safe burst that ices a berry. Try Undo."
  expect drops(tab) == [0, 97, 3] and ask(tab) == no_way
  tab.press("h")
  expect advice(tab) == no_way and score_line(tab) == "10 bursts · par 6"
  tab.click("Undo")
  expect advice(tab) != no_way and ask(tab) == promise(4)
  tab.click("Rain here")
  expect aims_released(tab).last() == "500/18"
}

test "H waits for the rain to freeze, shows its progress, and the keyboard can take the hint" {
  set_time_limit(180s)
  tab = open_game()
  click_at(tab, 452.0)
  tab.press("h")
  expect drops(tab)[0] == 10
  while drops(tab)[0] > 0 {
    expect advice(tab) == looking and aims_tried(tab) == 0
    wait(250ms)
  }

  // The page takes input as it searches, and asking again doesn't set the search back.
  while aims_tried(tab) < 100 { wait(50ms) }
  for key in ["h", "l"] { tab.press(key) }
  expect 100 <= aims_tried(tab) < 365 and tab.attribute("Limits", "aria-pressed") == "true"
  expect await_answer(tab) == promise(6)
  (target, key) = each((stage, "enter"), ("Rain here", "space"))
  tab.press_in(target, key)
  expect aims_released(tab) == ["452/0", "120/0"]

  // The button has gone, but the keys still work.
  wait(500ms)
  tab.press("space")
  expect score_line(tab) == "3 bursts · par 6 · hinted"
}

type Ending = burst | undo | start_over | other_tree | reload

test "any move ends a search for free, whether it's waiting or under way" {
  set_time_limit(300s)
  ending = each(Ending.all)
  tab = open_game()
  for is_under_way in [false, true] {
    click_at(tab, 452.0)
    wait(500ms)
    tab.press("h")
    while is_under_way and aims_tried(tab) == 0 { wait(20ms) }
    expect advice(tab) == looking
    match ending {
      :burst => click_at(tab, 28.0)
      :undo => tab.press("z")
      :start_over => tab.press("r")
      :other_tree => for kind in [Kind.rowan, :crabapple] { choose(tab, kind) }
      :reload => reload(tab)
    }

    expect advice(tab) != looking
    wait(8s)
    expect not tab.is_visible("Rain here") and not score_line(tab).contains("hinted")
  }
}

test "a hint's price lasts through Undo, a reload, another tree and an undone Start over" {
  set_time_limit(180s)
  tab = open_game()
  rain_at(tab, [452.0, 117.0])
  expect ask(tab) == promise(4)
  tab.click("Undo")
  hinted = "1 burst · par 6 · hinted"
  expect not tab.is_visible("Rain here") and score_line(tab) == hinted
  reload(tab)
  expect score_line(tab) == hinted
  choose(tab, :rowan)
  expect score_line(tab) == "0 bursts · par 8"
  choose(tab, :crabapple)
  expect score_line(tab) == hinted
  tab.click("Start over")
  expect score_line(tab) == "0 bursts · par 6"
  tab.click("Undo")
  expect score_line(tab) == hinted
  rain_at(tab, crabapple_solution[1..])
  expect tab.is_visible(role(:img, "1 of 3 stars"))
    and card(tab, :crabapple) == ["Glazed with hints"]
}

test "a hint that's never used is gone after a reload or another tree, but still has its price" {
  set_time_limit(180s)
  tab = open_game()
  expect ask(tab) == promise(6)
  if each(true, false) {
    reload(tab)
  } else {
    for kind in [Kind.rowan, :crabapple] { choose(tab, kind) }
  }

  tab.press_in(stage, "enter")
  expect not tab.is_visible("Rain here") and score_line(tab) == "0 bursts · par 6 · hinted"
}

test "a snap ends a search, and then Hint is off and H does nothing" {
  set_time_limit(180s)
  tab = open_game()
  rain_at(tab, List.filled(6, 250.0))
  click_at(tab, 250.0)
  expect ask(tab).starts_with("It could carry 35 drops") and tab.is_disabled("Hint")
  tab.press("h")
  wait(8s)
  expect tab.is_visible("The limb snapped") and score_line(tab) == "7 bursts · par 6"
  tab.click("Take it back")
  expect advice(tab).starts_with("Careful.") and tab.is_enabled("Hint")
}

test "a search that ends on a night that another tab has changed shows that night, and no hint" {
  set_time_limit(180s)
  (first, second) = (open_game(), open_game())
  first.press("h")
  click_at(second, 452.0)
  expect advice(second) != looking and await_answer(first) == went_on
  wait(8s)
  expect score_line(first) == "1 burst · par 6" and advice(first) == went_on
  reload(second)
  expect score_line(second) == "1 burst · par 6"
}

test "when storage is full, a hint still has its price on coming back to the tree" {
  set_time_limit(180s)
  tab = open_game()
  rain_at(tab, [452.0])
  tab.set_storage_full(true)
  expect ask(tab) == promise(6)
  for kind in [Kind.rowan, :crabapple] { choose(tab, kind) }
  expect score_line(tab) == "1 burst · par 6 · hinted"
}

test "Help explains hints and their price" {
  tab = open_game()
  tab.click("Help")
  expect tab.has_text(role(:dialog), "the night is hinted: it earns one star, and no best score")
}
