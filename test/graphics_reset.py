#!/usr/bin/env -S python3 -B
"""Every picture comes back by itself after Chromium's GPU process has restarted."""

from chromium import Tab, find, launch

# Canvases are only lost if the GPU draws them, so this has one that runs in software.
WITH_A_GPU = [
    "--use-angle=swiftshader",
    "--ignore-gpu-blocklist",
    "--enable-gpu-rasterization",
    "--disable-gpu-process-crash-limit",
]

# It reads a small copy of each canvas, since Chromium takes one off the GPU if it's often read.
WATCHER = """
const lost = new Set()
let losses = 0
addEventListener("contextlost", event => { lost.add(event.target); losses++ }, true)
addEventListener("contextrestored", event => lost.delete(event.target), true)
const pictures = () => [...document.querySelectorAll("canvas")].map(canvas => {
  const pen = new OffscreenCanvas(48, 48).getContext("2d", {willReadFrequently: true})
  pen.drawImage(canvas, 0, 0, 48, 48)
  return [...pen.getImageData(0, 0, 48, 48).data]
})
"""


def expect_pictures_to_return(tab, count):
    tab.draw()
    before, words = tab.run("pictures()"), tab.run("document.body.innerText")
    assert len(before) == count and all(any(picture) for picture in before)
    tab.run("losses = 0")
    tab.browser.send("Browser.crashGpuProcess")
    tab.wait_for(f"losses >= {count} && lost.size == 0")
    tab.draw()
    after = tab.run("pictures()")
    missing = [index for index in range(count) if after[index] != before[index]]
    assert not missing, f"canvases {missing} of {count} didn't come back"
    assert tab.run("document.body.innerText") == words


with launch(*WITH_A_GPU) as browser:
    tab = Tab(browser, WATCHER)

    # With less motion, nothing twinkles.
    tab.send("Emulation.setEmulatedMedia", features=[{"name": "prefers-reduced-motion", "value": "reduce"}])
    tab.open_night([452, 117])
    tab.wait_for_text("2 bursts")
    assert tab.drops() == [0, 20, 0]
    expect_pictures_to_return(tab, 2)
    tab.press("t")
    tab.wait_for(find("dialog"))
    expect_pictures_to_return(tab, 8)
