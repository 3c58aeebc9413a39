#!/usr/bin/env -S python3 -B
"""With large text, a snap can be taken back and every button reached."""

import time

from chromium import Tab, button, find, launch

BUTTONS = ["Undo", "Redo", "Start over", "Hint", "Limits", "Trees", "Sound", "Help"]


def is_in_sight(tab, element):
    return tab.run(f"""(() => {{
      const it = {element}, box = it.getBoundingClientRect()
      const x = box.x + box.width / 2, y = box.y + box.height / 2
      const edges = [[box.left + 1, y], [box.right - 1, y], [x, box.top + 1], [x, box.bottom - 1]]
      return edges.every(point => it.contains(document.elementFromPoint(...point)))
    }})()""")


def foot_of_panel(tab):
    box = tab.box(find("main > footer"))
    return {"x": box["x"] + 100, "y": min(box["bottom"], tab.run("innerHeight")) - 30}


def turn_wheel(tab):
    at = foot_of_panel(tab)
    tab.send("Input.dispatchMouseEvent", type="mouseWheel", deltaX=0, deltaY=40, **at)


def swipe(tab):
    start = foot_of_panel(tab)
    tab.send("Input.dispatchTouchEvent", type="touchStart", touchPoints=[start])
    for up in (20, 40, 60):
        tab.send(
            "Input.dispatchTouchEvent",
            type="touchMove",
            touchPoints=[{**start, "y": start["y"] - up}],
        )
    tab.send("Input.dispatchTouchEvent", type="touchEnd", touchPoints=[])


def bring_into_sight(tab, name, scroll):
    for _ in range(20):
        if is_in_sight(tab, button(name)):
            return
        scroll(tab)
        time.sleep(0.2)
        tab.draw()
    raise AssertionError(f"{name} can't be brought into sight")


def tab_through_buttons(tab):
    """Gives the names of those that were in sight once they had the focus."""
    tab.run("document.querySelector('main > footer').scrollTop = 0")
    tab.run("document.querySelector('#stage').focus()")
    names = []
    while tab.run("document.activeElement.textContent") != "Help":
        tab.press("Tab")
        if is_in_sight(tab, "document.activeElement"):
            names.append(tab.run("document.activeElement.textContent"))
    return [name for name in names if name in BUTTONS]


WINDOWS = [
    (1280, 720, turn_wheel), (1536, 730, turn_wheel), (568, 320, turn_wheel), (320, 568, swipe),
]

with launch() as browser:
    for width, height, scroll in WINDOWS:
        tab = Tab(browser)
        tab.set_font(24)
        tab.resize(width, height, is_phone=scroll is swipe)
        tab.open_night([250] * 7)
        tab.wait_for_text("The limb snapped")
        assert tab.drops() == [0, 29, 41]
        assert is_in_sight(tab, find("#stage")), f"the tree doesn't fit {width} by {height}"
        bring_into_sight(tab, "Take it back", scroll)
        tab.click("Take it back")
        tab.wait_for_text("6 bursts")
        for name in BUTTONS:
            bring_into_sight(tab, name, scroll)
        assert tab_through_buttons(tab) == BUTTONS
        tab.send("Page.close")
