import test_tabs { css, role }
import ./driving { card, choose, click_at, drops, glaze_crabapple, let_freeze, open_game, reload }

with test_tabs

test "the picker lists each tree's best and stars, and the page opens on the first that's left" {
  tab = open_game()
  tab.store(:local, "records", `{"fewest_bursts":{"crabapple":6,"rowan":12,"hawthorn":19}}`)
  tab.reload()
  expect tab.texts(css(".score h2")) == ["Winterberry"]
  tab.click("Trees")
  expect tab.texts(css(".trees small")) == [
    "Best 6 · par 6",
    "Best 12 · par 8",
    "5 berries · par 11",
    "Best 19 · par 12",
    "5 berries · par 16",
    "6 berries · par 18",
  ]
  earned = [1, 2, 3, 4].map(n => tab.count(css(".trees button:nth-child({n}) .earned")))
  expect earned == [3, 2, 0, 1]
}

test "choosing the tree in play keeps its ice, and choosing another starts that one bare" {
  tab = open_game()
  click_at(tab, 28.0)
  tab.click("Trees")
  tab.click(css(".trees b", text: "Crabapple"))
  expect drops(tab).sum() == 10 and not tab.is_visible(role(:dialog))
  tab.click("Trees")
  expect tab.is_visible(role(:dialog))
  tab.click(css(".trees b", text: "Old red elder"))
  expect drops(tab).sum() == 0 and tab.is_visible("0 of 6 sealed") and tab.is_disabled("Undo")
}

test "Trees brings back a tree that was left half done for another, and Undo doesn't" {
  tab = open_game()
  click_at(tab, 128.0)
  let_freeze(tab)
  tab.click("Trees")
  tab.click(css(".trees b", text: "Rowan"))
  tab.press("z")
  expect tab.texts(css(".score h2")) == ["Rowan"]
  choose(tab, :crabapple)
  expect tab.texts(css(".score h2")) == ["Crabapple"] and tab.is_visible("1 of 3 sealed")
}

test "records that can't be read are no obstacle to playing" {
  tab = open_game()
  tab.store(:local, "records", "[oops")
  tab.reload()
  expect tab.texts(css(".score h2")) == ["Crabapple"]
}

test "a hinted win earns one star and counts as glazed, but sets no best score and changes none" {
  set_time_limit(180s)
  (before, words, stars) = each(
    (`{"fewest_bursts":{}}`, "Glazed with hints", 1),
    (`{"fewest_bursts":{"crabapple":8}}`, "Best 8 · par 6", 2),
  )
  tab = open_game()
  tab.store(:local, "records", before)
  tab.store(:local, "night/crabapple", `{"hinted":[]}`)
  tab.store(:tab, "tree", "crabapple")
  reload(tab)
  glaze_crabapple(tab)
  expect tab.texts(css(".advice p")) == ["You glazed every berry in 5 bursts. Hints were used."]
  expect tab.is_visible(role(:img, "1 of 3 stars")) and card(tab, :crabapple) == [words]
  reload(tab)
  expect tab.texts(css(".score h2")) == ["Rowan"] and card(tab, :crabapple) == [words]
  tab.click("Trees")
  expect tab.count(css(".trees .earned")) == stars
}
