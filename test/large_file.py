#!/usr/bin/env python3
"""A file of 717 postcards goes in within ten seconds. A page test has no real clock, worker or file chooser."""
import json
import pathlib
import tempfile
import time

from chromium import Browser, address

WORKING = "Working on that file…"

# A line for each district, with the pace, pan, tilt and field of each of the author's views.
VIEWS = pathlib.Path(__file__).with_name("authors_views.txt").read_text()


def album_text():
    postcards = []
    for district, line in enumerate(VIEWS.splitlines(), 1):
        for view in line.split():
            shot = dict(zip(["pace", "pan", "tilt", "field"], map(int, view.split(","))), district=district, years=0)
            postcards.append({"name": "", "score": 0, "shot": shot, "is_revisited": False})
    return json.dumps({"format": "Faces in the Cliffs album", "postcards": postcards})


def press_add_from_file(browser):
    browser.on_element(".album footer button:last-of-type", "focus()")
    browser.call("Input.dispatchKeyEvent", type="keyDown", key="Enter", text="\r", windowsVirtualKeyCode=13)
    browser.call("Input.dispatchKeyEvent", type="keyUp", key="Enter", windowsVirtualKeyCode=13)


def messages(browser):
    return browser.on_element(".toasts", "textContent") or ""


def add(browser, path, news):
    """Chooses a file by keyboard, and returns how many seconds the news takes to come."""
    browser.call("Page.setInterceptFileChooserDialog", enabled=True)
    browser.events.clear()
    press_add_from_file(browser)
    start = time.monotonic()
    while not (opened := [it for it in browser.events if it.get("method") == "Page.fileChooserOpened"]):
        assert time.monotonic() < start + 30, "no chooser has opened"
        messages(browser)

    browser.call("DOM.setFileInputFiles", files=[str(path)], backendNodeId=opened[0]["params"]["backendNodeId"])
    start = time.monotonic()
    while news not in (shown := messages(browser)):
        assert time.monotonic() < start + 60, f"the page says {shown}, and should say {news}"
        assert time.monotonic() < start + 1 or WORKING in shown, "the page doesn't say that it's working"
        time.sleep(0.1)
    return time.monotonic() - start


with tempfile.TemporaryDirectory(ignore_cleanup_errors=True) as folder:
    path = pathlib.Path(folder, "album.txt")
    path.write_text(album_text())
    with Browser(f"{folder}/profile", address) as browser:
        browser.call("Page.enable")
        browser.expect_text(".badge", "0")
        browser.on_element(".badge", "click()")
        browser.expect_text(".album h2", "Your album")

        browser.call("Page.setInterceptFileChooserDialog", enabled=True, cancel=True)
        press_add_from_file(browser)
        time.sleep(1)
        browser.expect_text(".album h2", "Your album")
        assert messages(browser) == "", "cancelling has done something"

        for news in ["717 postcards added", "0 postcards added, 717 not added"]:
            seconds = add(browser, path, news)
            print(f"{news}, in {seconds:.1f} s")
            assert seconds < 10
            browser.expect_text(".badge", "717")
