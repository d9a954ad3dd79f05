#!/usr/bin/env python3
"""Postcards outlast a browser that's killed. A page test can't kill its browser, so this does."""
import tempfile
import time

from chromium import Browser, address

with tempfile.TemporaryDirectory(ignore_cleanup_errors=True) as profile:
    with Browser(profile, address) as browser:
        for count, district in enumerate(["Winder Fells", "Mickle Moor", "Eskthwaite"], 1):
            browser.expect_text(".map h2", district)
            browser.click("Take postcard")
            browser.expect_text(".badge", str(count))
            browser.click("Next district")
            time.sleep(5)

    with Browser(profile, address) as browser:
        browser.expect_text(".badge", "3")
