#!/usr/bin/env python3
"""A postcard that's taken just as another tab finishes a file is kept. A page test's tabs never run at once."""
from chromium import Tab
from hiker import (
    AUTHORS_VIEWS, VIEWS_BY_DISTRICT, choose_file, framing, new_browser, open_album, stall_next_save, stand_at,
    start_with_older, wait_for_news, wait_for_stall,
)

VIKING = framing(1, 2380, 200_817, 20_861, 30_134)

for older, news in [
    ([views[0] for views in VIEWS_BY_DISTRICT[:30]], "687 postcards added, 30 not added"),
    ([], "717 postcards added"),
]:
    with new_browser() as browser:
        a = Tab(browser)
        if older:
            start_with_older(a, older)
        b = Tab(browser)
        stand_at(b, VIKING)
        open_album(a)
        stall_next_save(a)
        choose_file(a, AUTHORS_VIEWS)
        wait_for_stall(browser)
        b.click("Take postcard")
        wait_for_news(b, "The Viking of Kestrel Pike is in your album.")
        wait_for_news(a, news)
        for tab in [a, b]:
            tab.expect_text(".badge", "718")
            tab.reload()
            tab.expect_text(".badge", "718")
