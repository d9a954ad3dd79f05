#!/usr/bin/env python3
"""The frame, the score and the camera's buttons show together in any window of at least 360 by 640, or 667 by 375.

A page test's window has no scrollbars, which take room from the page.
"""
import itertools
import random

from chromium import Tab
from hiker import framing, new_browser, stand_at

# These are the least sizes, and those on each side of a change of layout.
WIDTHS = [360, 519, 520, 667, 980, 981, 995, 1150, 1920]
HEIGHTS = [375, 575, 576, 640, 1100]
draws = random.Random(1)
DRAWN = [(draws.randint(360, 1400), draws.randint(375, 900)) for _ in range(20)]
WINDOWS = [(w, h) for w, h in [*itertools.product(WIDTHS, HEIGHTS), *DRAWN] if w >= 667 or h >= 640]

# Lists the parts that are cut off by the window, are too small for their words, or lie under something else.
OUT_OF_SIGHT = """{
    const all = selector => [...document.querySelectorAll(selector)]
    const panels = all('.readout, .controls, .map, .directions, .masthead :is(hgroup > *, button), #notices > *')
    const wordsOf = part => { const range = new Range(); range.selectNodeContents(part); return range }
    const overlap = (a, b) => a.left < b.right && b.left < a.right && a.top < b.bottom && b.top < a.bottom
    const parts = all('.frame, .score, .controls button')
    parts.length != 9 ? ['some parts'] : parts.filter(part => {
        const box = part.getBoundingClientRect(), page = document.documentElement
        return box.left < 0 || box.top < 0 || box.right > page.clientWidth || box.bottom > page.clientHeight
            || (part.matches('.frame') ? box.width < 200 : part.scrollWidth > part.clientWidth)
            || panels.some(panel => !panel.contains(part)
                && overlap(box, (panel.matches('h1') ? wordsOf(panel) : panel).getBoundingClientRect()))
    }).map(part => part.ariaLabel ?? (part.matches('button') ? part.textContent : part.classList[0]))
}"""


def expect_all_in_sight(tab, state):
    for width, height in WINDOWS:
        tab.call("Emulation.setDeviceMetricsOverride", width=width, height=height, deviceScaleFactor=1, mobile=False)
        tab.run("window.isDrawn = false; requestAnimationFrame(() => requestAnimationFrame(() => isDrawn = true))")
        tab.wait_until(f"isDrawn && innerWidth == {width} && innerHeight == {height}")
        hidden = tab.run(OUT_OF_SIGHT)
        assert not hidden, f"{state}, at {width} by {height}, she can't see all of: {', '.join(hidden)}"


with new_browser() as browser:
    tab = Tab(browser)
    tab.call("Emulation.setEmulatedMedia", features=[{"name": "prefers-reduced-motion", "value": "reduce"}])

    # This has a long name, and the reading says that it would match its entry.
    stand_at(tab, framing(1, 1640, 51_313, 4049, 7316))
    expect_all_in_sight(tab, "today")

    for label in ["Guidebook", "Follow Jackdaw Crag"]:
        tab.click(label)
    expect_all_in_sight(tab, "following an entry")

    tab.click("10,000 years")
    tab.expect_text(".year", "10,000 years later")
    expect_all_in_sight(tab, "in the far future")

    tab.run("Storage.prototype.setItem = () => { throw new DOMException('', 'QuotaExceededError') }")
    tab.click("Take postcard")
    tab.wait_until("document.querySelector('#notices > *')")
    expect_all_in_sight(tab, "with no room to save")
