// Plays one tree in two tabs.
import json
import random
import test_tabs { BrowserTab, role, wait }
import ./driving {
  advice, ask, card, choose, click_at, drops, glaze_crabapple, open_game, rain_at, reload,
  score_line, standing, went_on,
}
import ./rules/aim { Aim }
import ./rules/night { Burst }
import ./rules/orchard { Kind }

with test_tabs

test "a move in an old tab isn't made, and brings that tab up to date" {
  set_time_limit(180s)
  (first, second) = (open_game(), open_game())
  rain_at(first, [452.0, 117.0, 550.0])
  click_at(second, 30.0)
  expect standing(second) == "Crabapple, 3 bursts, 2 of 3 sealed" and drops(second) == [0, 30, 0]
  expect advice(second) == went_on
  rain_at(second, [557.0])
  expect score_line(second) == "4 bursts · par 6" and drops(second) == [0, 40, 0]
  expect advice(second) != went_on
  first.press("r")
  expect score_line(first) == "4 bursts · par 6" and advice(first) == went_on
  for tab in [first, second] {
    reload(tab)
    expect score_line(tab) == "4 bursts · par 6" and advice(tab) != went_on
  }
}

test "a hint that's shown in one tab is paid for in the other" {
  set_time_limit(180s)
  first = open_game()
  rain_at(first, [452.0, 117.0, 550.0, 557.0])
  expect ask(open_game()).starts_with("This burst")
  click_at(first, 552.0)
  expect drops(first) == [0, 40, 0] and score_line(first) == "4 bursts · par 6 · hinted"
  rain_at(first, [552.0])
  expect first.is_visible(role(:img, "1 of 3 stars"))
  expect card(first, :crabapple) == ["Glazed with hints"]
}

test "tabs on different trees don't disturb each other" {
  set_time_limit(120s)
  (first, second) = (open_game(), open_game())
  choose(second, :rowan)
  for (tab, x) in [(first, 452.0), (second, 30.0), (first, 117.0)] {
    click_at(tab, x)
    expect drops(tab)[0] == 10 and advice(tab) != went_on
    wait(8s)
  }

  expect score_line(first) == "2 bursts · par 6" and score_line(second) == "1 burst · par 8"
}

test "each kind of move catches up the first time, and is made the second" {
  set_time_limit(180s)
  (key, line) = each(
    ("space", "3 bursts"),
    ("z", "1 burst"),
    ("y", "2 bursts"),
    ("r", "0 bursts"),
    ("h", "2 bursts"),
  )
  first = open_game()
  rain_at(first, [452.0, 28.0])
  first.press("z")
  click_at(open_game(), 117.0)
  first.press(key)
  expect score_line(first) == "2 bursts · par 6" and drops(first) == [0, 20, 0]
  expect advice(first) == went_on

  // The kept night has nothing to redo, and a key whose button is off isn't a move.
  first.press(key)
  expect score_line(first) == "{line} · par 6" and (advice(first) == went_on) == (key == "y")
}

test "the news of another tab comes before a warning but not a snap, and stays on its tree" {
  set_time_limit(180s)
  (first, second) = (open_game(), open_game())
  rain_at(first, List.filled(6, 250.0))
  click_at(second, 30.0)
  expect advice(first).starts_with("Careful.") and advice(second) == went_on
  choose(second, :rowan)
  expect advice(second) != went_on
  choose(second, :crabapple)
  click_at(first, 250.0)
  second.press("h")
  expect advice(second).starts_with("It could carry 35 drops") and drops(second) == [0, 29, 41]
  second.click("Take it back")
  expect advice(second).starts_with("Careful.")
}

test "a sunrise that comes late saves its score, and spares the night that another tab has begun" {
  set_time_limit(180s)
  first = open_game()
  rain_at(first, [452.0, 117.0, 550.0, 557.0])
  click_at(first, 552.0)
  first.hide()
  second = open_game()
  second.click("Start over")
  rain_at(second, [452.0])
  first.store(:local, "records", none)
  first.show()
  wait(8s)
  expect first.has_text(role(:status), "Sunrise") and card(first, :crabapple) == ["Best 5 · par 6"]
  first.click("Start over")
  expect score_line(first) == "1 burst · par 6" and advice(first) == went_on
}

test "catching up from one sunrise to another saves the second score" {
  set_time_limit(180s)
  first = open_game()
  glaze_crabapple(first)

  // Another tab has been closed with these drops in the air.
  log: List<Burst> = [(452, 0), (51, 18), (706, -18), (713, -18)].map(((x, slant)) => Burst {
    aim: Aim { x, slant },
    pause: 1500,
  })

  first.store(:local, "night/crabapple", json.encode(log))
  first.click("Start over")
  expect first.has_text(role(:status), "in 4 bursts") and kept_text(first) is none
  expect card(first, :crabapple) == ["Best 4 · par 6"]
}

test "a night that storage had no room for gives way to another tab's" {
  set_time_limit(180s)
  first = open_game()
  first.set_storage_full(true)
  rain_at(first, [28.0, 28.0])
  expect drops(first) == [0, 0, 20]
  first.set_storage_full(false)
  click_at(open_game(), 452.0)
  if each(true, false) {
    click_at(first, 28.0)
  } else {
    for kind in [Kind.rowan, :crabapple] { choose(first, kind) }
  }

  expect drops(first) == [0, 10, 0]
}

fn kept_text(tab: BrowserTab) -> Text? { tab.stored(:local, "night/crabapple") }

fn shows_kept_night(tab: BrowserTab) -> Bool {
  bursts = (kept_text(tab) else "").split_text("aim").list().size - 1
  score_line(tab) == "{bursts.with_noun("burst", "bursts")} · par 6"
}

// The button that's on while a step is on offer, if it's a move. Hint is on just while the cloud
// has more rain to give.
table Step    | button: Str? {
  miss        | "Hint"
  win         | "Hint"
  undo        | "Undo"
  redo        | "Redo"
  start_over  | "Start over"
  freeze      | none
  come_back   | none
  reload      | none
  toggle_room | none
}

// Only the tab that's in use gets frames, so the other may have left drops in the air.
test "whatever two tabs do, neither overwrites a night that it hasn't shown" {
  set_time_limit(300s)
  var rng = random.new(each(0..3))
  first = open_game()
  rain_at(first, [452.0, 117.0, 550.0, 557.0])
  tabs = [first, open_game()]
  var last_shown = [kept_text(first), kept_text(first)], turn = 0, is_full = false
  tabs[1].hide()
  for _ in 0..50 {
    if rng.below(3) == 0 {
      tabs[turn].hide()
      turn = 1 - turn
      tabs[turn].show()
    }

    (tab, step) = (tabs[turn], Step.all[rng.below(Step.all.size)])
    before = kept_text(tab)
    is_old = before != last_shown[turn]
    wait(750ms)
    is_move = step.button is some(button) and tab.is_enabled(button)
    match step {
      :miss => click_at(tab, F64(20 + rng.below(12)))
      :win => click_at(tab, 552.0)
      :undo => tab.press("z")
      :redo => tab.press("y")
      :start_over => tab.press("r")
      :freeze => wait(6s)
      :come_back => for kind in [Kind.rowan, :crabapple] { choose(tab, kind) }
      :reload => {
        tab.store(:tab, "tree", "crabapple")
        reload(tab)
      }
      :toggle_room => {
        is_full = not is_full
        for it in tabs { it.set_storage_full(is_full) }
      }
    }

    has_looked = is_move or step is :come_back | :reload
    is_sunrise = tab.has_text(role(:status), "Sunrise")
    if is_old and not (has_looked and is_sunrise) {
      expect kept_text(tab) == before
      if has_looked { expect shows_kept_night(tab) }
    }

    if is_move and not is_sunrise {
      expect (advice(tab) == went_on) == is_old
      if not is_full { expect shows_kept_night(tab) }
    }

    if has_looked or not is_old { last_shown[turn] = kept_text(tab) }
  }
}
