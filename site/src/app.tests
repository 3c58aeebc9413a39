import test_tabs { BrowserTab, css, open_tab, wait }
import ./driving {
  advice, await_answer, choose, drops, let_freeze, looking, open_game, score_line, stage,
}
import ./rules/orchard { Kind }

with test_tabs

test "the page opens on a dark tree under a blue sky" {
  tab = open_tab("/")
  tab.resize(1060, 740)
  wait(100ms)
  sky = tab.color_at(css("#backdrop"), 400.0, 300.0)
  expect sky.b > sky.r + 50
  trunk = tab.color_at(css("#scene"), 680.0, 680.0)
  expect (trunk.r, trunk.g, trunk.b, trunk.a) == (13, 13, 30, 255)
}

test "the controls fit small windows, and keep clear of the tree" {
  set_time_limit(120s)
  (width, height) = each((360, 640), (390, 844), (844, 390), (1280, 600))
  tab = open_game()
  tab.resize(width, height)
  boxes = [".score", ".advice", "nav", "#stage"].map(part => tab.bounding_box(css(part)))
  for index, box in boxes {
    expect box.x >= 0.0 and box.x + box.width <= F64(width) and box.y + box.height <= F64(height)
    expect boxes[..index].all(other => not other.overlaps(box))
  }
}

fn expect_all_to_fit(tab: BrowserTab, width: Int, height: Int) {
  boxes = tab.bounding_boxes(css(".score, .advice, nav button, #stage"))
  expect boxes.size == 11 and not tab.overflows_horizontally(css(".score, .advice, nav, button"))
  for index, box in boxes {
    expect box.x >= 0.0 and box.x + box.width <= F64(width) and box.y + box.height <= F64(height)
    expect boxes[..index].all(other => not other.overlaps(box))
  }

  frame = tab.bounding_box(css(".advice"))
  for part in tab.bounding_boxes(css(".advice > *")) {
    expect frame.y < part.y and part.y + part.height < frame.y + frame.height
  }
}

test "all eight buttons and the hint's advice fit small windows, and don't move the tree" {
  set_time_limit(180s)
  (width, height) = each((320, 568), (844, 390))
  tab = open_game()
  tab.resize(width, height)
  first = tab.bounding_box(stage)
  tab.click("Hint")
  expect advice(tab) == looking and tab.bounding_box(stage) == first
  expect_all_to_fit(tab, width, height)
  expect await_answer(tab).starts_with("This burst") and tab.bounding_box(stage) == first
  expect_all_to_fit(tab, width, height)
}

test "on the smallest phone, the buttons have their whole names, and take no room from the tree" {
  tab = open_game()
  tab.resize(320, 568)
  expect tab.texts(css("nav button"))
    == ["Undo", "Redo", "Start over", "Hint", "Limits", "Trees", "Sound", "Help"]
  expect_all_to_fit(tab, 320, 568)

  // These are the heights from when there were seven. A name that wrapped would add to the first.
  expect tab.bounding_box(css("nav")).height < 55.0 and tab.bounding_box(stage).height > 252.2
  expect tab.bounding_boxes(css("nav button")).all(box => box.width >= 24.0)
}

test "on the smallest phone, the score has room to say that a long night is hinted" {
  set_time_limit(180s)
  tab = open_game()
  tab.resize(320, 568)
  first = tab.bounding_box(stage)
  misses = List.filled(28, `{"aim":{"x":20,"slant":-40},"pause":45}`).join(",")
  for kind in [Kind.cherry, :elder] {
    tab.store(:local, "night/{kind.name}", `{"hinted":[` + misses + "]}")
    choose(tab, kind)
    expect score_line(tab) == "28 bursts · par {kind.par} · hinted"
    expect tab.bounding_box(stage) == first
    word = tab.bounding_box(css(".hinted"))
    expect tab.bounding_boxes(css(".berries > *")).all(box => not box.overlaps(word))
    expect_all_to_fit(tab, 320, 568)
  }
}

test "on a phone, a tap puts the cloud over the finger" {
  tab = open_game()
  tab.resize(380, 800)
  tab.finger_down(stage, 14.0, 300.0)
  tab.finger_up()
  let_freeze(tab)

  // The scene is at half size, so a puddle lies 17 to 20 pixels above the foot of the stage.
  box = tab.bounding_box(stage)
  expect drops(tab) == [0, 0, 10]
  rows = [19.5, 18.5, 17.5].map(up => tab.color_at(css("#scene"), 14.0, box.y + box.height - up))
  expect rows.any(color => color.a > 200)
}

test "nothing that's pressed at random makes the page panic" {
  set_time_limit(180s)
  open_game().run_random_steps(40)
}
