"""What she does with her album, for the scripts beside this file."""
import contextlib
import json
import pathlib
import tempfile
import time

from chromium import Browser, wait_for

# Where Stet keeps the album in localStorage.
ALBUM_KEY = "stet-account/:unsent/album"


def framing(district, pace, pan, tilt, field):
    return {"district": district, "years": 0, "pace": pace, "pan": pan, "tilt": tilt, "field": field}


# The file has a line for each district, with the pace, pan, tilt and field of each of the author's views.
VIEWS_BY_DISTRICT = [
    [framing(district, *map(int, view.split(","))) for view in line.split()]
    for district, line in enumerate(pathlib.Path(__file__).with_name("authors_views.txt").read_text().splitlines(), 1)
]
AUTHORS_VIEWS = [view for views in VIEWS_BY_DISTRICT for view in views]


@contextlib.contextmanager
def new_browser():
    with tempfile.TemporaryDirectory(ignore_cleanup_errors=True) as profile, Browser(profile) as browser:
        yield browser


def store(tab, key, value):
    tab.run(f"localStorage['{key}'] = {json.dumps(json.dumps(value, separators=(',', ':')))}")


def saved_cards(tab):
    text = tab.run(f"localStorage['{ALBUM_KEY}']")
    return json.loads(text)["cards"] if text else []


def messages(tab):
    return tab.on_element(".toasts", "textContent") or ""


def wait_for_news(tab, news, meanwhile=""):
    """Returns how many seconds it took. After the first of them, the page has to say `meanwhile` until then."""
    start = time.monotonic()

    def has_come(shown):
        assert news in shown or meanwhile in shown or time.monotonic() < start + 1, f"the page doesn't say {meanwhile}"
        return news in shown

    wait_for(lambda: messages(tab), has_come, lambda shown: f"the page says {shown}, and should say {news}")
    return time.monotonic() - start


def open_album(tab):
    tab.on_element(".badge", "click()")
    tab.expect_text(".album h2", "Your album")


def press_add_from_file(tab):
    tab.on_element(".album footer button:last-of-type", "focus()")
    tab.call("Input.dispatchKeyEvent", type="keyDown", key="Enter", text="\r", windowsVirtualKeyCode=13)
    tab.call("Input.dispatchKeyEvent", type="keyUp", key="Enter", windowsVirtualKeyCode=13)


files = tempfile.TemporaryDirectory()


def choose_file(tab, shots):
    """Chooses a file of these framings by keyboard, with the album open."""
    postcards = [{"name": "", "score": 0, "shot": shot, "is_revisited": False} for shot in shots]
    with tempfile.NamedTemporaryFile("w", dir=files.name, suffix=".txt", delete=False) as file:
        json.dump({"format": "Faces in the Cliffs album", "postcards": postcards}, file)

    tab.call("Page.setInterceptFileChooserDialog", enabled=True)
    tab.browser.events.clear()
    press_add_from_file(tab)
    chooser = tab.browser.wait_for_event("Page.fileChooserOpened")
    tab.call("DOM.setFileInputFiles", files=[file.name], backendNodeId=chooser["backendNodeId"])


def start_with_older(tab, shots):
    """Fills an empty album with postcards that don't say which way their faces look, and reloads."""
    open_album(tab)
    choose_file(tab, shots)
    wait_for_news(tab, "added")
    older = [{key: value for key, value in card.items() if key != "gaze"} for card in saved_cards(tab)]
    store(tab, ALBUM_KEY, {"cards": older})
    tab.reload()
    assert saved_cards(tab) == older


def stand_at(tab, shot):
    store(tab, "last rest", shot)
    tab.reload()


# JavaScript that keeps a tab from hearing anything for half a second, as slow work does.
STALL = "console.log('stalled'); for (const end = performance.now() + 500; performance.now() < end;);"


def stall_next_save(tab):
    """Stalls the tab at the worst moment, when it has worked out the album and is just about to write it."""
    tab.call("Runtime.enable")
    tab.run(f"""{{
        const setItem = Storage.prototype.setItem
        Storage.prototype.setItem = function (key, value) {{
            if (key == '{ALBUM_KEY}') {{ Storage.prototype.setItem = setItem; {STALL} }}
            setItem.call(this, key, value)
        }}
    }}""")


def wait_for_stall(browser):
    browser.wait_for_event("Runtime.consoleAPICalled")
