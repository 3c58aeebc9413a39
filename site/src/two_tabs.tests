// Plays one tree in two tabs.
import test_tabs { role, wait }
import ./driving {
  advice, ask, card, choose, click_at, drops, open_game, rain_at, reload, score_line, standing,
}

with test_tabs

const went_on = "This night went on in another tab."

test "a move in an old tab isn't made, and brings that tab up to date" {
  set_time_limit(180s)
  (first, second) = (open_game(), open_game())
  rain_at(first, [452.0, 117.0, 550.0])
  click_at(second, 30.0)
  expect standing(second) == "Crabapple, 3 bursts, 2 of 3 sealed" and drops(second) == [0, 30, 0]
  expect advice(second) == went_on
  rain_at(second, [557.0])
  expect score_line(second) == "4 bursts · par 6" and drops(second) == [0, 40, 0]
  expect advice(second) != went_on
  first.press("r")
  expect score_line(first) == "4 bursts · par 6" and advice(first) == went_on
  for tab in [first, second] {
    reload(tab)
    expect score_line(tab) == "4 bursts · par 6" and advice(tab) != went_on
  }
}

test "a hint that's shown in one tab is paid for in the other" {
  set_time_limit(180s)
  first = open_game()
  rain_at(first, [452.0, 117.0, 550.0, 557.0])
  expect ask(open_game()).starts_with("This burst")
  click_at(first, 552.0)
  expect drops(first) == [0, 40, 0] and score_line(first) == "4 bursts · par 6 · hinted"
  rain_at(first, [552.0])
  expect first.is_visible(role(:img, "1 of 3 stars"))
  expect card(first, :crabapple) == ["Glazed with hints"]
}

test "tabs on different trees don't disturb each other" {
  set_time_limit(120s)
  (first, second) = (open_game(), open_game())
  choose(second, :rowan)
  for (tab, x) in [(first, 452.0), (second, 30.0), (first, 117.0)] {
    click_at(tab, x)
    expect drops(tab)[0] == 10 and advice(tab) != went_on
    wait(8s)
  }

  expect score_line(first) == "2 bursts · par 6" and score_line(second) == "1 burst · par 8"
}
