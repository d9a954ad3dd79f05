#!/usr/bin/env python3
"""However one tab changes the album, and at whatever moment another takes a postcard, both changes are kept."""
import random
import time

from chromium import Tab, button, wait_for
from hiker import (
    ALBUM_KEY, STALL, VIEWS_BY_DISTRICT, choose_file, new_browser, open_album, saved_cards, stall_next_save,
    stand_at, wait_for_stall,
)

SHUTTER = "Take postcard"

# JavaScript that refuses to save the album until `hasRoom` is set.
RUN_OUT_OF_ROOM = f"""{{
    const setItem = Storage.prototype.setItem
    Storage.prototype.setItem = function (key, value) {{
        if (key == '{ALBUM_KEY}' && !window.hasRoom) throw new DOMException('', 'QuotaExceededError')
        setItem.call(this, key, value)
    }}
}}"""


def press_later(tab, label, first=""):
    """Returns at once, while the tab runs some JavaScript and then presses a button."""
    tab.wait_until(button(label))
    tab.run(f"setTimeout(() => {{ {first}; {button(label)}.click() }})")


def revisits(tab):
    """For each district that has a saved postcard, whether that's revisited."""
    return {card["shot"]["district"]: card["is_revisited"] for card in saved_cards(tab)}


class TwoTabs:
    """A works down from the last district and B up from the first, with a postcard of each."""

    def __init__(self, browser):
        self.browser, self.draws = browser, random.Random(1)
        self.b, self.a = Tab(browser), Tab(browser)
        self.a_district, self.b_district = 77, 1
        self.expected_revisits = {}
        stand_at(self.a, VIEWS_BY_DISTRICT[-1][0])
        self.a.call("Runtime.enable")
        self.a.call("Emulation.setEmulatedMedia", features=[{"name": "prefers-reduced-motion", "value": "reduce"}])

    def move_a_on(self):
        self.a.click("Previous district")
        self.a_district -= 1

    def move_b_on(self):
        # District 19 has no face in its first view.
        for _ in range(2 if self.b_district == 18 else 1):
            self.b.click("Next district")
            self.b_district += 1

    def shoot_when_a_stalls(self):
        wait_for_stall(self.browser)
        self.b.click(SHUTTER)

    # In each of these three races, B presses the shutter as A presses a button.
    def after_slow_work(self, label):
        press_later(self.a, label, STALL)
        self.shoot_when_a_stalls()

    def just_before_the_write(self, label):
        stall_next_save(self.a)
        press_later(self.a, label)
        self.shoot_when_a_stalls()

    def within_milliseconds(self, label):
        moment = time.time() * 1000 + 100
        for tab, its_label in [(self.a, label), (self.b, SHUTTER)]:
            press_later(tab, its_label, f"while (Date.now() < {moment + self.draws.uniform(0, 3)});")

    def expect_both_changes(self, what, is_revisited=False):
        """B has a new postcard. A's is revisited or not, or is gone if `is_revisited` is None."""
        expected = self.expected_revisits
        expected.update({self.a_district: is_revisited, self.b_district: False})
        if is_revisited is None:
            del expected[self.a_district]

        wait_for(
            lambda: [revisits(tab).items() ^ expected.items() for tab in [self.a, self.b]],
            lambda mistakes: not any(mistakes),
            lambda mistakes: f"{what}: the two tabs' albums are wrong at {mistakes}",
            seconds=20,
        )
        for tab in [self.a, self.b]:
            tab.expect_text(".badge", str(len(expected)))
        self.move_b_on()


def race_each_button(tabs, race):
    tabs.move_a_on()
    for label, is_revisited in [(SHUTTER, False), ("Throw away", None), ("Undo", False), ("Return in 10,000 years", True)]:
        if label in ["Throw away", "Return in 10,000 years"]:
            open_album(tabs.a)
            tabs.a.on_element(".postcard", "click()")
        race(label)
        tabs.expect_both_changes(f"{label}, {race.__name__}", is_revisited)
    tabs.a.click("Today")
    tabs.a.wait_until("!document.querySelector('.year')")


def race_two_shutters(tabs):
    tabs.move_a_on()
    tabs.within_milliseconds(SHUTTER)
    tabs.expect_both_changes("two shutters")


# These two saves come some time after the press.
def race_a_save_that_waited(tabs):
    tabs.move_a_on()
    tabs.a.run(RUN_OUT_OF_ROOM)
    tabs.a.click(SHUTTER)
    tabs.a.expect_text(".badge", str(len(tabs.expected_revisits) + 1))
    stall_next_save(tabs.a)
    tabs.a.run("setTimeout(() => window.hasRoom = true)")
    tabs.shoot_when_a_stalls()
    tabs.expect_both_changes("a save that had waited for room")


def race_a_file(tabs):
    tabs.move_a_on()
    open_album(tabs.a)
    stall_next_save(tabs.a)
    choose_file(tabs.a, VIEWS_BY_DISTRICT[tabs.a_district - 1][:1])
    tabs.shoot_when_a_stalls()
    tabs.expect_both_changes("a file")


def main():
    with new_browser() as browser:
        tabs = TwoTabs(browser)
        for race in [tabs.after_slow_work, tabs.just_before_the_write, tabs.within_milliseconds]:
            race_each_button(tabs, race)
        for _ in range(20):
            race_two_shutters(tabs)
        race_a_save_that_waited(tabs)
        race_a_file(tabs)


main()
