#!/usr/bin/env python3
"""A file of 717 postcards goes in within ten seconds. A page test has no real clock, worker or file chooser."""
import time

from chromium import Tab
from hiker import AUTHORS_VIEWS, choose_file, messages, new_browser, open_album, press_add_from_file, wait_for_news

with new_browser() as browser:
    tab = Tab(browser)
    tab.expect_text(".badge", "0")
    open_album(tab)

    tab.call("Page.setInterceptFileChooserDialog", enabled=True, cancel=True)
    press_add_from_file(tab)
    time.sleep(1)
    tab.expect_text(".album h2", "Your album")
    assert messages(tab) == "", "cancelling has done something"

    for news in ["717 postcards added", "0 postcards added, 717 not added"]:
        choose_file(tab, AUTHORS_VIEWS)
        seconds = wait_for_news(tab, news, meanwhile="Working on that file…")
        print(f"{news}, in {seconds:.1f} s")
        assert seconds < 10
        tab.expect_text(".badge", "717")
