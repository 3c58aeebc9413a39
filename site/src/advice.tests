import test_tabs { BrowserTab, css, role, wait }
import ./driving {
  advice, click_at, crabapple_solution, drops, glaze_crabapple, let_freeze, open_game, painted_at,
  rain_at,
}
import ./rules/vector { xy }

with test_tabs

// Looks down a short line to the left of the trunk.
fn has_wood_in_the_snow(tab: BrowserTab) -> Bool {
  colors = List.filled_by(10, step => painted_at(tab, xy(330.0, 680.0 + 3.0 * F64(step))))
  colors.any(color => color.a == 255 and color.b < 40)
}

test "too much rain in one place brings a warning, then a snap, which can be taken back" {
  set_time_limit(180s)
  tab = open_game()
  expect not has_wood_in_the_snow(tab)
  var was_warned = false
  while not tab.is_visible("Take it back") {
    click_at(tab, 260.0)
    wait(1s)
    if tab.has_text(role(:status), "could snap the limb") { was_warned = true }
  }

  expect was_warned
  let_freeze(tab)
  wait(2s)
  expect tab.texts(css(".advice > :is(h2, p)"))
    == ["The limb snapped", "It could carry 35 drops, and the ice came to 36."]
  expect drops(tab)[2] >= 36 and has_wood_in_the_snow(tab)
  expect tab.stored(:local, "records") is none
  before = drops(tab)
  click_at(tab, 600.0)
  expect drops(tab) == before

  tab.click("Take it back")
  expect not tab.is_visible("The limb snapped") and drops(tab)[0] == 0 and drops(tab)[2] < 36
  wait(500ms)
  expect not has_wood_in_the_snow(tab)
}

test "Undo and Start over clear the ice, and wait until there is some" {
  tab = open_game()
  expect tab.is_disabled("Undo") and tab.is_disabled("Start over")
  click_at(tab, 28.0)
  tab.click("Undo")
  expect drops(tab) == [0, 0, 0] and tab.is_disabled("Undo")

  click_at(tab, 28.0)
  wait(500ms)
  tab.click("Start over")
  wait(3s)
  expect drops(tab) == [0, 0, 0] and painted_at(tab, xy(28.0, 703.0)).a < 100
  tab.click("Undo")
  expect drops(tab) == [0, 0, 10]
}

test "the sun rises on a glazed tree, and night falls again on the next" {
  set_time_limit(180s)
  tab = open_game()
  glaze_crabapple(tab)
  expect tab.texts(css(".advice > :is(h2, p)"))
    == ["Sunrise", "You glazed every berry in 5 bursts, and the tree is whole."]
  expect tab.count(css(".sealed")) == 3 and drops(tab).sum() == 50
  click_at(tab, 300.0)
  expect drops(tab).sum() == 50 and tab.is_disabled("Undo")
  wait(6s)
  morning = tab.color_at(css("#backdrop"), 900.0, 520.0)
  expect morning.r > morning.b + 40

  expect tab.is_visible(role(:img, "3 of 3 stars"))

  tab.click("Next tree")
  wait(1.5s)
  evening = tab.color_at(css("#backdrop"), 900.0, 520.0)
  expect evening.b > evening.r + 40
  expect tab.is_visible("Rowan") and tab.is_visible("0 of 4 sealed") and drops(tab) == [0, 0, 0]
  expect tab.is_disabled("Undo")

  tab.reload()
  expect tab.is_visible("Rowan")
  tab.click("Trees")
  expect tab.texts(css(".trees small"))[..2] == ["Best 5 · par 6", "4 berries · par 8"]
}

test "no score is saved until the last drop has frozen" {
  set_time_limit(180s)
  tab = open_game()
  for x in crabapple_solution {
    let_freeze(tab)
    wait(2s)
    click_at(tab, x)
  }

  // This burst misses the tree, and is still falling when the last berry is sealed, at 3.7 s.
  wait(3s)
  click_at(tab, 28.0)
  while not tab.is_visible("3 of 3 sealed") { wait(250ms) }
  expect tab.has_text(role(:status), "Now the last drops have to freeze")
  expect tab.stored(:local, "records") is none
  let_freeze(tab)
  expect tab.stored(:local, "records")?.contains(`"crabapple":6`) == true
}

const let_it_freeze = "Let the rain freeze. The tags don't count falling drops."

test "the advice says that tags don't count falling drops, just while more than ten are" {
  set_time_limit(120s)
  tab = open_game()
  tab.set_frame_rate(20)
  click_at(tab, 250.0)
  wait(500ms)
  expect drops(tab)[0] == 10 and advice(tab) != let_it_freeze
  click_at(tab, 250.0)
  var counts = Set<Int>()
  while drops(tab)[0] > 0 {
    expect (advice(tab) == let_it_freeze) == (drops(tab)[0] > 10)
    _ = counts.add(drops(tab)[0])
    wait(50ms)
  }

  expect counts.has(11) and counts.has(10)
  tab.click("Help")
  expect tab.has_text(role(:dialog), "don't count falling drops")
}

test "a warning, the last berry and a snap each come before the advice about falling drops" {
  set_time_limit(180s)
  (earlier, last, expected) = each(
    (List.filled(6, 250.0), 28.0, "Careful."),
    (List.filled(6, 250.0), 250.0, "It could carry 35 drops"),
    (crabapple_solution[..4].map(x => x), 552.0, "Every berry is sealed."),
  )
  tab = open_game()
  rain_at(tab, earlier)
  click_at(tab, last)

  // These miss the tree, and keep the air full until the cloud gives no more.
  for _ in 0..12 {
    wait(500ms)
    click_at(tab, 28.0)
    if advice(tab).starts_with(expected) { break }
  }

  expect advice(tab).starts_with(expected) and drops(tab)[0] > 10
}
