#!/usr/bin/env -S python3 -B
"""Every picture comes back by itself after Chromium's GPU process has restarted."""

import time

from chromium import CRABAPPLE_SOLUTION, Tab, find, launch

# Canvases are only lost if the GPU draws them, so this has one that runs in software.
WITH_A_GPU = [
    "--use-angle=swiftshader",
    "--ignore-gpu-blocklist",
    "--enable-gpu-rasterization",
    "--disable-gpu-process-crash-limit",
]

# It reads a small copy of each canvas, since Chromium takes one off the GPU if it's often read.
WATCHER = """
const lost = new Set()
let losses = 0
addEventListener("contextlost", event => { lost.add(event.target); losses++ }, true)
addEventListener("contextrestored", event => lost.delete(event.target), true)
const pictures = () => [...document.querySelectorAll("canvas")].map(canvas => {
  const pen = new OffscreenCanvas(48, 48).getContext("2d", {willReadFrequently: true})
  pen.drawImage(canvas, 0, 0, 48, 48)
  return [...pen.getImageData(0, 0, 48, 48).data]
})
"""


def reset(tab):
    count = tab.run("losses = 0; document.querySelectorAll('canvas').length")
    tab.browser.send("Browser.crashGpuProcess")
    return count


def reset_in_sight(tab):
    tab.wait_for(f"losses >= {reset(tab)}")


def reset_twice(tab):
    reset_in_sight(tab)
    time.sleep(0.3)
    reset(tab)
    time.sleep(1)


def reset_behind_another_tab(tab):
    other = tab.browser.send("Target.createTarget", url="about:blank")
    tab.wait_for("document.hidden")
    reset(tab)
    time.sleep(1)
    tab.browser.send("Target.closeTarget", **other)
    tab.send("Page.bringToFront")
    tab.wait_for("losses > 0")


def reset_and_reopen_trees(tab):
    tab.press("Escape")
    tab.wait_for(f"!{find('dialog')}")
    reset_in_sight(tab)
    tab.press("t")
    tab.wait_for(find("dialog"))


def pictures_once_restored(tab):
    """Looks two frames after Chromium can draw again. It may be slow to notice a loss."""
    while True:
        tab.wait_for("[...lost].every(canvas => !canvas.isConnected)")
        losses = tab.run("losses")
        tab.draw()
        pictures = tab.run("pictures()")
        tab.draw()
        if tab.run("losses") == losses:
            return pictures


def faults_after(tab, disturb):
    """Compares every canvas that the page has, and all of its words, with how they were before."""
    tab.draw()
    before, words = tab.run("pictures()"), tab.run("document.body.innerText")
    disturb(tab)
    after = pictures_once_restored(tab)
    missing = [index for index, it in enumerate(after) if it != before[index] or not any(it)]
    if missing:
        yield f"canvases {missing} of {len(before)} didn't come back"
    if tab.run("document.body.innerText") != words:
        yield "the words have changed"


def wait_until_still(tab):
    before = None
    while before != (before := tab.run("pictures()")):
        time.sleep(0.5)
        tab.draw()


def show_each_screen(tab):
    tab.run("localStorage.records = JSON.stringify({fewest_bursts: {rowan: 8}})")
    tab.open_night([452, 117])
    tab.wait_for_text("2 bursts")
    assert tab.drops() == [0, 20, 0]
    yield "the night", [reset_in_sight, reset_twice, reset_behind_another_tab]
    tab.press("t")
    tab.wait_for("document.querySelectorAll('.trees canvas').length == 6")
    yield "Trees", [reset_in_sight, reset_twice, reset_behind_another_tab, reset_and_reopen_trees]
    tab.open_night(CRABAPPLE_SOLUTION)
    wait_until_still(tab)
    yield "the sunrise", [reset_in_sight]


with launch(*WITH_A_GPU) as browser:
    tab = Tab(browser, WATCHER)

    # With less motion, nothing twinkles.
    less_motion = {"name": "prefers-reduced-motion", "value": "reduce"}
    tab.send("Emulation.setEmulatedMedia", features=[less_motion])
    faults = [
        f"{screen}, after {disturb.__name__}: {fault}"
        for screen, disturbances in show_each_screen(tab)
        for disturb in disturbances
        for fault in faults_after(tab, disturb)
    ]
    assert not faults, "\n".join(faults)
