// Plays the page as a person would.
import test_tabs { BrowserTab, TestColor, css, open_tab, wait }
import ./rules/orchard { Kind }
import ./rules/vector { Vector }

pub const stage = css("#stage")

// In this window the stage is just the scene's size, so a pixel of one is a unit of the other.
pub fn open_game() -> BrowserTab {
  tab = open_tab("/")
  tab.resize(1060, 740)
  tab.set_frame_rate(4)
  wait(1s)
  tab
}

pub fn click_at(tab: BrowserTab, x: F64) {
  tab.point_at(stage, x, 400.0)
  tab.pointer_down()
  tab.pointer_up()
}

// This waits until the tree takes clicks again.
pub fn choose(tab: BrowserTab, kind: Kind) {
  tab.click("Trees")
  tab.click(css(".trees b", text: kind.title))
  wait(1s)
}

// How many are falling, on the tree, and on the ground.
pub fn drops(tab: BrowserTab) -> List<Int> {
  tab.texts(css(".drops dd")).map(text => text.to_int() else panic("a count isn't a number"))
}

pub fn let_freeze(tab: BrowserTab) {
  while drops(tab)[0] > 0 { wait(1s) }
}

// Each burst freezes, and the tree comes to rest, before the next.
pub fn rain_at(tab: BrowserTab, xs: [F64]) {
  for x in xs {
    click_at(tab, x)
    let_freeze(tab)
    wait(2s)
  }
}

pub const crabapple_solution = [452.0, 117.0, 550.0, 557.0, 552.0]

pub fn glaze_crabapple(tab: BrowserTab) { rain_at(tab, crabapple_solution) }

pub fn painted_at(tab: BrowserTab, at: Vector) -> TestColor {
  tab.color_at(css("#scene"), 300.0 + at.x, at.y)
}

pub fn reload(tab: BrowserTab) {
  tab.reload()
  tab.set_frame_rate(4)
  wait(250ms)
}

// What a tree's card in Trees says under its name.
pub fn card(tab: BrowserTab, kind: Kind) -> List<Text> {
  tab.click("Trees")
  lines = tab.texts(css(".trees button:nth-child({Int(kind) + 1}) small"))
  tab.click("Close")
  wait(1s)
  lines
}

pub fn score_line(tab: BrowserTab) -> Text { tab.texts(css(".title p")).join(" ") }

// The tree's name, its bursts and its berries, as in "Rowan, 1 burst, 0 of 4 sealed".
pub fn standing(tab: BrowserTab) -> Text {
  parts = tab.texts(css(".score :is(h2, p)"))
  "{parts[0]}, {parts[1].cut_text(" · ").0}, {parts[2]}"
}

pub fn advice(tab: BrowserTab) -> Text { tab.texts(css(".advice p")).join(" ") }

pub const looking = "Looking for a way…"
pub const went_on = "This night went on in another tab."

// Returns the advice that the search ends with.
pub fn await_answer(tab: BrowserTab) -> Text {
  while advice(tab) == looking { wait(250ms) }
  advice(tab)
}

pub fn ask(tab: BrowserTab) -> Text {
  tab.click("Hint")
  await_answer(tab)
}

pub fn follow_hint(tab: BrowserTab) {
  tab.click("Rain here")
  let_freeze(tab)
  wait(2s)
}
