#!/usr/bin/env -S python3 -B
"""Listens to what the page sends to the speakers, as Sound is turned off and on."""

from chromium import CRABAPPLE_SOLUTION, Tab, find, launch

# Times are on the audio's own clock, so that a busy machine doesn't change them.
LISTENER = """
let ear, heard_at = 0, switched_at = 0
const now = () => ear?.context.currentTime ?? 0
const connect = AudioNode.prototype.connect
AudioNode.prototype.connect = function (to, ...rest) {
  if (to instanceof AudioDestinationNode) {
    ear ??= new AnalyserNode(this.context, {fftSize: 32768})
    connect.call(this, ear)
  }
  return connect.call(this, to, ...rest)
}
setInterval(() => {
  if (!ear) return
  const samples = new Float32Array(ear.fftSize), end = now()
  ear.getFloatTimeDomainData(samples)
  const last = samples.findLastIndex(it => Math.abs(it) > 0.00001)
  if (last >= 0) heard_at = end - (samples.length - last) / ear.context.sampleRate
}, 50)
new MutationObserver(changes => {
  if (changes.some(it => it.target.textContent == "Sound")) switched_at = now()
}).observe(document, {subtree: true, attributeFilter: ["aria-pressed"]})
"""


def is_on(tab):
    return tab.run(f"{find('nav [aria-pressed]:nth-child(7)')}.ariaPressed") == "true"


def expect_silence(tab, since, seconds):
    tab.wait_for(f"now() > {since + 0.25 + seconds}")
    late = tab.run("heard_at") - since
    assert late <= 0.25, f"something was heard {late:.1f} s after Sound was turned off"


def expect_sound(tab):
    tab.wait_for(f"heard_at > {tab.run('now()')}")


def win(tab):
    tab.open_night(CRABAPPLE_SOLUTION[:4])
    tab.rain_at(CRABAPPLE_SOLUTION[4])
    tab.wait_for_text("Sunrise")


with launch() as browser:
    tab = Tab(browser, LISTENER)
    win(tab)
    tab.click("Sound")
    assert not is_on(tab)
    expect_silence(tab, tab.run("switched_at"), 10)
    tab.press("m")
    tab.click("Next tree")
    tab.wait_for_text("Rowan")
    tab.rain_at(300)
    expect_sound(tab)
