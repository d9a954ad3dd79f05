#!/usr/bin/env python3
"""Postcards outlast a browser that's killed. A page test can't kill its browser, so this does."""
import tempfile
import time

from chromium import Browser, Tab

with tempfile.TemporaryDirectory(ignore_cleanup_errors=True) as profile:
    with Browser(profile) as browser:
        tab = Tab(browser)
        for count, district in enumerate(["Winder Fells", "Mickle Moor", "Eskthwaite"], 1):
            tab.expect_text(".map h2", district)
            tab.click("Take postcard")
            tab.expect_text(".badge", str(count))
            tab.click("Next district")
            time.sleep(5)

    with Browser(profile) as browser:
        Tab(browser).expect_text(".badge", "3")
