// Opens a dialog while the page is looking for a hint.
import test_tabs { css, role, wait }
import ./driving { advice, card, choose, open_game, rain_at, score_line }

with test_tabs

const crabapple_card = css(".trees button:first-child .progress")

test "a hint that's found behind Trees is free if another tree is chosen" {
  set_time_limit(180s)
  tab = open_game()
  rain_at(tab, [452.0, 117.0, 550.0, 557.0])
  for key in ["h", "t"] { tab.press(key) }
  wait(20s)
  expect tab.texts(crabapple_card) == ["2 of 3 sealed"]
  tab.click(css(".trees b", text: "Rowan"))
  choose(tab, :crabapple)
  rain_at(tab, [552.0])
  expect tab.is_visible(role(:img, "3 of 3 stars")) and card(tab, :crabapple) == ["Best 5 · par 6"]
}

test "a hint that's found behind Help shows once that's closed, and then has its price" {
  set_time_limit(180s)
  tab = open_game()
  rain_at(tab, [452.0, 117.0, 550.0, 557.0])
  for key in ["h", "?"] { tab.press(key) }
  wait(20s)
  tab.click("Close")
  expect advice(tab) == "This burst ices 2 more sides, and snaps nothing."
  expect score_line(tab) == "4 bursts · par 6 · hinted"
  choose(tab, :rowan)
  expect card(tab, :crabapple)[1] == "2 of 3 sealed · hinted"
}
