#!/usr/bin/env python3
"""However one tab changes the album, and at whatever moment another takes a postcard, both changes are kept."""
import random
import time

from chromium import Tab, button
from hiker import (
    ALBUM_KEY, STALL, VIEWS_BY_DISTRICT, choose_file, new_browser, open_album, saved_cards, stall_next_save,
    stand_at, wait_for_stall,
)

SHUTTER = "Take postcard"


def press_later(tab, label, first=""):
    """Returns at once, while the tab runs some JavaScript and then presses a button."""
    tab.wait_until(button(label))
    tab.run(f"setTimeout(() => {{ {first}; {button(label)}.click() }})")


# In each of these, B presses the shutter as A presses a button.
def after_slow_work(label):
    press_later(a, label, STALL)
    wait_for_stall(browser)
    b.click(SHUTTER)


def just_before_the_write(label):
    stall_next_save(a)
    press_later(a, label)
    wait_for_stall(browser)
    b.click(SHUTTER)


def within_milliseconds(label):
    moment = time.time() * 1000 + 100
    for tab, its_label in [(a, label), (b, SHUTTER)]:
        press_later(tab, its_label, f"while (Date.now() < {moment + draws.uniform(0, 3)});")


def expect_both_changes(what):
    global b_district
    expected[b_district] = False
    deadline = time.monotonic() + 20
    for tab in [a, b]:
        while (saved := {card["shot"]["district"]: card["is_revisited"] for card in saved_cards(tab)}) != expected:
            assert time.monotonic() < deadline, f"{what}: the album is wrong at {saved.items() ^ expected.items()}"
            time.sleep(0.02)
        tab.expect_text(".badge", str(len(expected)))

    # District 19 has no face in its first view.
    for _ in range(2 if b_district == 18 else 1):
        b.click("Next district")
        b_district += 1


def step_back():
    global a_district
    a.click("Previous district")
    a_district -= 1


with new_browser() as browser:
    draws = random.Random(1)

    # A works down from the last district and B up from the first, with a postcard of each. For each of
    # those districts, this says whether its postcard is revisited.
    expected, a_district, b_district = {}, 77, 1
    b, a = Tab(browser), Tab(browser)
    stand_at(a, VIEWS_BY_DISTRICT[-1][0])
    a.call("Runtime.enable")
    a.call("Emulation.setEmulatedMedia", features=[{"name": "prefers-reduced-motion", "value": "reduce"}])

    for race in [after_slow_work, just_before_the_write, within_milliseconds]:
        step_back()
        for label, is_revisited in [(SHUTTER, False), ("Throw away", None), ("Undo", False), ("Return in 10,000 years", True)]:
            if label in ["Throw away", "Return in 10,000 years"]:
                open_album(a)
                a.on_element(".postcard", "click()")
            race(label)
            expected.pop(a_district, None)
            if is_revisited is not None:
                expected[a_district] = is_revisited
            expect_both_changes(f"{label}, {race.__name__}")
        a.click("Today")
        a.wait_until("!document.querySelector('.year')")

    for _ in range(20):
        step_back()
        within_milliseconds(SHUTTER)
        expected[a_district] = False
        expect_both_changes("two shutters")

    # These two saves come some time after the press.
    step_back()
    a.run(f"""{{
        const setItem = Storage.prototype.setItem
        Storage.prototype.setItem = function (key, value) {{
            if (key == '{ALBUM_KEY}' && !window.hasRoom) throw new DOMException('', 'QuotaExceededError')
            setItem.call(this, key, value)
        }}
    }}""")
    a.click(SHUTTER)
    a.expect_text(".badge", str(len(expected) + 1))
    stall_next_save(a)
    a.run("setTimeout(() => window.hasRoom = true)")
    wait_for_stall(browser)
    b.click(SHUTTER)
    expected[a_district] = False
    expect_both_changes("a save that had waited for room")

    step_back()
    open_album(a)
    stall_next_save(a)
    choose_file(a, VIEWS_BY_DISTRICT[a_district - 1][:1])
    wait_for_stall(browser)
    b.click(SHUTTER)
    expected[a_district] = False
    expect_both_changes("a file")
