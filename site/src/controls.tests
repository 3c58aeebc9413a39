import test_tabs { BrowserTab, css, role, wait }
import ./driving { choose, click_at, drops, let_freeze, open_game, painted_at, stage }
import ./rules/orchard { Kind }
import ./rules/vector { xy }

with test_tabs

fn press_times(tab: BrowserTab, key: Str, times: Int) {
  for _ in 0..times { tab.press(key) }
}

test "the keys move the cloud, slant the rain, release it and take it back" {
  tab = open_game()
  tab.point_at(stage, 100.0, 400.0)
  press_times(tab, "left", 4)
  press_times(tab, "shift+left", 10)
  wait(500ms)
  expect painted_at(tab, xy(68.0, 45.0)).a == 255 and painted_at(tab, xy(125.0, 55.0)).a < 255
  tab.press("space")
  let_freeze(tab)

  // At 20 degrees the rain goes about 89 to the left each second, and it falls for 1.63 seconds.
  expect drops(tab) == [0, 0, 10] and painted_at(tab, xy(-77.0, 703.0)).a > 200
  tab.press("z")
  expect drops(tab) == [0, 0, 0]
}

test "holding Space releases one burst" {
  tab = open_game()
  tab.key_down("space")
  wait(1s)
  tab.key_repeat("space")
  tab.key_up("space")
  expect drops(tab).sum() == 10
}

test "Space presses a button that has the focus, and rains again once the cloud is steered" {
  tab = open_game()
  tab.focus("Limits")
  tab.press("space")
  expect tab.attribute("Limits", "aria-pressed") == "true" and drops(tab).sum() == 0
  tab.press("left")
  tab.press("space")
  expect tab.attribute("Limits", "aria-pressed") == "true" and drops(tab).sum() == 10
}

test "Escape calls off a drag" {
  tab = open_game()
  tab.point_at(stage, 100.0, 400.0)
  tab.pointer_down()
  tab.point_at(stage, 200.0, 400.0)
  tab.press("escape")
  tab.pointer_up()
  expect drops(tab).sum() == 0
}

test "the game's keys do nothing while the help is open" {
  tab = open_game()
  tab.press("space")
  tab.press("?")
  expect tab.has_text(role(:dialog), "release 10 drops")
  tab.press("z")
  tab.press("escape")
  expect not tab.is_visible(role(:dialog)) and drops(tab).sum() == 10
}

test "the sound stays off after a reload" {
  tab = open_game()
  expect tab.attribute("Sound", "aria-pressed") == "true"
  tab.click("Sound")
  tab.reload()
  expect tab.attribute("Sound", "aria-pressed") == "false"
  tab.press("m")
  expect tab.attribute("Sound", "aria-pressed") == "true"
}

// The tree's name and its figures, as the score gives them.
fn score(tab: BrowserTab) -> List<Text> { tab.texts(css(".score :is(h2, p, dd)")) }

// Runs a command by its key. In the picker, that goes on to choose `kind`.
fn use_command(tab: BrowserTab, command: Command<Action>, kind: Kind) {
  tab.press(command.keys)
  if command.id == :trees { tab.click(css(".trees b", text: kind.title)) }
  if tab.is_visible(role(:dialog)) { tab.press("escape") }
}

test "no command costs an unfinished tree, even if it's used twice" {
  set_time_limit(120s)
  tab = open_game()
  click_at(tab, 128.0)
  let_freeze(tab)
  before = score(tab)
  for command in commands.filter(it => it.id != :undo) {
    for kinds in [[Kind.rowan, :elder], [:rowan, :crabapple], [:crabapple, :crabapple]] {
      for kind in kinds { use_command(tab, command, kind) }
      if score(tab)[0] != before[0] { choose(tab, :crabapple) }
      if score(tab) != before { tab.press("z") }
      expect score(tab) == before
    }
  }
}

test "a double click in a dialog doesn't rain on the tree behind it" {
  tab = open_game()
  tab.click("Trees")
  tab.double_click(css(".trees b", text: "Rowan"))
  expect score(tab)[..2] == ["Rowan", "0 bursts · par 8"] and drops(tab) == [0, 0, 0]
  wait(1s)
  tab.click("Help")
  tab.double_click("Close")
  expect score(tab)[1] == "0 bursts · par 8" and not tab.is_visible(role(:dialog))
  wait(1s)
  click_at(tab, 300.0)
  expect score(tab)[1] == "1 burst · par 8"
}

type Exit = close_button | escape | outside | same_tree | other_tree

fn open_and_leave(tab: BrowserTab, dialog: Popup, exit: Exit) {
  tab.click(if dialog == :picker { "Trees" } else { "Help" })
  match exit {
    :close_button => tab.click("Close")
    :escape => tab.press("escape")
    :outside => {
      tab.point_at(role(:dialog), -20.0, 100.0)
      tab.pointer_down()
      tab.pointer_up()
    }
    :same_tree => tab.click(css(".trees [aria-current=true]"))
    :other_tree => tab.click(css(".trees [aria-current=true] + button"))
  }

  expect not tab.is_visible(role(:dialog))
}

// It's held for long enough that only the time of the press can matter.
fn press_and_hold(tab: BrowserTab, is_finger: Bool) {
  if is_finger {
    tab.finger_down(stage, 28.0, 400.0)
  } else {
    tab.point_at(stage, 28.0, 400.0)
    tab.pointer_down()
  }

  wait(600ms)
  if is_finger { tab.finger_up() } else { tab.pointer_up() }
}

test "however a dialog closes, a press on the tree rains just if it's half a second later" {
  set_time_limit(180s)
  dialog = each(Popup.all)
  is_finger = each(false, true)
  tab = open_game()
  for exit in Exit.all.filter(it => dialog == :picker or it is not :same_tree | :other_tree) {
    for (delay, released) in [(0ms, 0), (480ms, 0), (520ms, 10)] {
      open_and_leave(tab, dialog, exit)
      before = drops(tab).sum()
      wait(delay)
      press_and_hold(tab, is_finger)
      expect drops(tab).sum() == before + released
    }
  }
}

test "Space rains as soon as a dialog has closed" {
  tab = open_game()
  tab.press("?")
  tab.press("escape")
  tab.press("space")
  expect drops(tab) == [10, 0, 0]
}

// Stet's runtime sees to this, since the second click lands on another control.
test "on a phone, a double click on a card doesn't press the Undo that's under it" {
  tab = open_game()
  choose(tab, :rowan)
  click_at(tab, 300.0)
  tab.resize(320, 568)
  undo = tab.bounding_box("Undo")
  choose(tab, :crabapple)
  tab.click("Trees")

  // Pointing at the card scrolls it into view.
  card = css(".trees button:nth-child(2)")
  tab.point_at(card, 5.0, 140.0)
  box = tab.bounding_box(card)
  expect box.x + 5.0 < undo.x + undo.width
  tab.point_at(card, 5.0, undo.y + 10.0 - box.y)
  tab.double_click(card)
  expect score(tab)[..2] == ["Rowan", "1 burst · par 8"]
}
