// Opens a dialog while the page is looking for a hint.
import test_tabs { BrowserTab, css, role, wait }
import ./controls { Popup }
import ./driving {
  advice, await_answer, card, choose, click_at, looking, open_game, painted_at, rain_at, reload,
  score_line, went_on,
}
import ./rules/vector { xy }

with test_tabs

const crabapple_card = css(".trees button:first-child .progress")

test "a hint that's found behind Trees is free if another tree is chosen" {
  set_time_limit(180s)
  tab = open_game()
  rain_at(tab, [452.0, 117.0, 550.0, 557.0])
  for key in ["h", "t"] { tab.press(key) }
  wait(20s)
  expect tab.texts(crabapple_card) == ["2 of 3 sealed"]
  tab.click(css(".trees b", text: "Rowan"))
  choose(tab, :crabapple)
  rain_at(tab, [552.0])
  expect tab.is_visible(role(:img, "3 of 3 stars")) and card(tab, :crabapple) == ["Best 5 · par 6"]
}

test "a hint that's found behind Help shows once that's closed, and then has its price" {
  set_time_limit(180s)
  tab = open_game()
  rain_at(tab, [452.0, 117.0, 550.0, 557.0])
  for key in ["h", "?"] { tab.press(key) }
  wait(20s)
  expect tab.attribute(role(:progressbar), "value") == "365"
  tab.click("Close")
  expect advice(tab) == "This burst ices 2 more sides, and snaps nothing."
  expect score_line(tab) == "4 bursts · par 6 · hinted"
  choose(tab, :rowan)
  expect card(tab, :crabapple)[1] == "2 of 3 sealed · hinted"
}

test "a hint that has waited behind a dialog isn't shown if another tab has changed the night" {
  set_time_limit(180s)
  tab = open_game()
  for key in ["h", "?"] { tab.press(key) }
  wait(12s)
  click_at(open_game(), 452.0)
  tab.click("Close")
  expect advice(tab) == went_on and score_line(tab) == "1 burst · par 6"
}

// Whether the score, storage, the advice and the canvas each tell of a hint. After rain at 452, its
// ghost cloud is at 120.
fn signs_of_a_hint(tab: BrowserTab) -> List<Bool> {
  wait(500ms)
  [
    score_line(tab).contains("hinted"),
    tab.stored(:local, "night/crabapple")?.contains("hinted") == true,
    advice(tab).starts_with("This burst"),
    painted_at(tab, xy(120.0, 45.0)).a > 0,
  ]
}

type Stage = rain_falling | searching | hint_showing
type Exit = close_at_once | close | other_tree | reload

test "whenever a dialog opens and however it's left, a hint costs just if it has been in sight" {
  set_time_limit(600s)
  (dialog, stage) = (each(Popup.all), each(Stage.all))
  tab = open_game()
  for exit in Exit.all.filter(it => dialog == :picker or it != :other_tree) {
    click_at(tab, 452.0)
    tab.press("h")
    while stage != :rain_falling and tab.attribute(role(:progressbar), "value") == "0" {
      wait(20ms)
    }

    if stage == :hint_showing { _ = await_answer(tab) }
    was_seen = advice(tab) != looking
    tab.press(if dialog == :picker { "t" } else { "?" })
    if exit != :close_at_once {
      wait(12s)
      expect signs_of_a_hint(tab).all(sign => sign == was_seen)
    }

    match exit {
      :close_at_once | :close => tab.press("escape")
      :other_tree => {
        tab.click(css(".trees b", text: "Rowan"))
        choose(tab, :crabapple)
      }
      :reload => reload(tab)
    }

    if exit == :close_at_once { _ = await_answer(tab) }
    has_stayed = exit is :close_at_once | :close
    is_paid = was_seen or has_stayed
    expect signs_of_a_hint(tab) == [is_paid, is_paid, has_stayed, has_stayed]
    tab.press("r")
  }
}
