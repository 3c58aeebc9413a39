#!/usr/bin/env -S python3 -B
"""Listens to what the page sends to the speakers, as Sound is turned off and on."""

from chromium import CRABAPPLE_SOLUTION, Tab, launch

# Times are on the audio's own clock, so that a busy machine doesn't change them.
LISTENER = """
let ear, heard_at = 0, switched_at = 0
const now = () => ear?.context.currentTime ?? 0
const connect = AudioNode.prototype.connect
AudioNode.prototype.connect = function (to, ...rest) {
  if (to instanceof AudioDestinationNode) {
    ear ??= new AnalyserNode(this.context, {fftSize: 32768})
    connect.call(this, ear)
  }
  return connect.call(this, to, ...rest)
}
setInterval(() => {
  if (!ear) return
  const samples = new Float32Array(ear.fftSize), end = now()
  ear.getFloatTimeDomainData(samples)
  const last = samples.findLastIndex(it => Math.abs(it) > 0.00001)
  if (last >= 0) heard_at = end - (samples.length - last) / ear.context.sampleRate
}, 50)
for (const name of ["click", "keydown", "storage"]) {
  addEventListener(name, () => switched_at = now(), true)
}
"""


def expect_sound(tab):
    tab.wait_for(f"heard_at > {tab.run('now()')}")


def sunrise(tab):
    tab.open_night(CRABAPPLE_SOLUTION[:4])
    tab.rain_at(CRABAPPLE_SOLUTION[4])
    tab.wait_for_text("Sunrise")


def rain(tab):
    tab.open_night([])
    tab.rain_at(452)
    expect_sound(tab)


def snap(tab):
    tab.open_night([250] * 6)
    tab.rain_at(250)
    tab.wait_for_text("The limb snapped")


def the_button(tab):
    tab.click("Sound")


def the_key(tab):
    tab.press("m")


def another_tab(tab):
    other = Tab(tab.browser)
    other.press("m")
    tab.wait_for("localStorage.muted == 'true'")
    other.send("Page.close")


def faults_of(tab, begin, turn_off, seconds):
    """Begins a sound, listens for `seconds` with Sound off, and turns it on again."""
    begin(tab)
    turn_off(tab)
    since = tab.run("switched_at")
    tab.wait_for(f"now() > {since + 0.25 + seconds}")
    late = tab.run("heard_at") - since
    if late > 0.25:
        yield f"{begin.__name__} was heard {late:.1f} s after {turn_off.__name__} turned Sound off"
    tab.send("Page.bringToFront")
    tab.press("m")


with launch() as browser:
    tab = Tab(browser, LISTENER)
    faults = [
        *faults_of(tab, rain, the_key, 3),
        *faults_of(tab, snap, the_button, 1),
        *faults_of(tab, sunrise, the_key, 1),
        *faults_of(tab, sunrise, another_tab, 1),
        *faults_of(tab, sunrise, the_button, 10),
    ]
    assert not faults, "\n".join(faults)

    # Sound is on again.
    tab.click("Next tree")
    tab.wait_for_text("Rowan")
    tab.rain_at(300)
    expect_sound(tab)

    # A tune that was stopped doesn't go on.
    sunrise(tab)
    for _ in range(2):
        tab.press("m")
    since = tab.run("switched_at")
    tab.wait_for(f"now() > {since + 2}")
    assert tab.run("heard_at") <= since + 0.25, "the tune came back"
