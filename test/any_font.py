#!/usr/bin/env -S python3 -B
"""With each font from 16 to 24 px, in windows of all shapes, the whole page is in reach."""

import pathlib
import random

from chromium import CRABAPPLE_SOLUTION, Tab, find, launch

# The smallest windows, and those on each side of a change of layout at 16 px.
EDGES = [
    (320, 568), (568, 320), (480, 800), (481, 800), (700, 700), (701, 700), (900, 471), (900, 701),
]

# stage.tests has the tags fit a scene as small as this.
SMALLEST_SCALE = 10 / 31


def drawn_windows(rng, count):
    for _ in range(count):
        short = round(320 * 3.4 ** rng.random())
        long = round(max(568, short) * 2 ** rng.random())
        yield rng.choice([(short, long), (long, short)])


rng = random.Random(1)
CASES = [(font, window) for font in (16, 17, 20, 24) for window in EDGES]
CASES += [(font, window) for font in range(16, 25) for window in drawn_windows(rng, 3)]


def show_each_screen(tab):
    records = {"fewest_bursts": {"hawthorn": 19}, "glazed_with_hints": ["rowan"]}
    tab.run(f"localStorage.records = JSON.stringify({records})")
    tab.open_night([], "winterberry")
    yield "the longest tip"
    tab.open_night([250] * 7)
    yield "a snap"
    tab.open_night(CRABAPPLE_SOLUTION[:4])
    tab.press("h")
    tab.wait_for_text("Rain here")
    yield "a hint"
    tab.open_night(CRABAPPLE_SOLUTION)
    yield "the sunrise"
    tab.open_night([20] * 28, "elder", is_hinted=True)
    yield "the longest score"
    for key, name in [("t", "Trees"), ("?", "Help")]:
        tab.press(key)
        tab.wait_for(find("dialog"))
        yield name
        tab.press("Escape")
        tab.wait_for(f"!{find('dialog')}")


def faults_of_stage(stage, first_stage, width, height):
    if stage["left"] < 0 or stage["top"] < 0 or stage["right"] > width or stage["bottom"] > height:
        yield "the tree leaves the window"
    if min(stage["width"] / 760, stage["height"] / 740) < SMALLEST_SCALE:
        yield "the tree is too small for its tags"
    if stage != first_stage:
        yield "the tree has moved"


# No frames are needed to lay the page out, and painting them would take most of the time.
NO_FRAMES = "requestAnimationFrame = draw => setTimeout(() => draw(performance.now()), 500);"

with launch() as browser:
    tab = Tab(browser, NO_FRAMES + pathlib.Path(__file__).with_name("fit.js").read_text())
    stages, faults = {}, []
    for screen in show_each_screen(tab):
        for font, (width, height) in CASES:
            tab.set_font(font)
            tab.resize(width, height)
            tab.wait_for(f"matchMedia('(width: {width}px) and (height: {height}px)').matches")
            tab.wait_for(f"getComputedStyle(document.documentElement).fontSize == '{font}px'")
            stage = tab.box(find("#stage"))
            first_stage = stages.setdefault((font, width, height), stage)
            found = [*faults_of_stage(stage, first_stage, width, height), *tab.run("misfits()")]
            if found:
                faults.append(f"{screen}, at {font} px in {width} by {height}: {found[:4]}")
    assert not faults, "\n".join([f"{len(faults)} screens don't fit", *faults])
