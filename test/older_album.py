#!/usr/bin/env python3
"""The page never freezes over a file, even if her postcards don't say which way their faces look."""
import time

from chromium import Tab, button
from hiker import AUTHORS_VIEWS, VIEWS_BY_DISTRICT, choose_file, new_browser, open_album, start_with_older, wait_for_news

# Notes what each frame shows, and when she presses an answer.
WATCH = """{
    window.drawn = []
    const note = () => {
        const news = document.querySelector('.toasts').textContent
        const shows = document.querySelector('.confirm') ? 'question'
            : news.includes('added') ? 'count' : news.includes('Working on that file…') ? 'work' : 'nothing'
        drawn.push([performance.now() / 1000, shows])
        if (shows != 'count') requestAnimationFrame(note)
    }
    note()
    addEventListener('click', () => window.answered = performance.now() / 1000, true)
}"""


def add(hers, answer, news):
    with new_browser() as browser:
        tab = Tab(browser)
        start_with_older(tab, hers)
        open_album(tab)
        tab.run(WATCH)
        choose_file(tab, AUTHORS_VIEWS)
        tab.wait_until("document.querySelector('.confirm')")
        time.sleep(0.5)
        tab.run(f"{button(answer)}.click()")
        wait_for_news(tab, news)
        tab.wait_until("drawn.at(-1)[1] == 'count'")
        frames, answered = tab.run("[drawn, answered]")

    asked = next(at for at, shows in frames if shows == "question")
    gone = next(at for at, shows in frames if at > answered and shows != "question")
    seconds = (asked - frames[0][0]) + (frames[-1][0] - answered)
    print(f"{answer}: the question went in {gone - answered:.2f} s, and {news} took {seconds:.1f} s")
    pause = max(later - earlier for (earlier, _), (later, _) in zip(frames, frames[1:]))
    assert pause < 1, f"the page draws nothing for {pause:.1f} s"
    idle = [at for at, shows in frames if shows == "nothing"]
    assert all(at < frames[0][0] + 1 for at in idle), "the page doesn't say that it's working"
    assert gone - answered < 0.5, "the question stays up"
    assert seconds < 10


def wider(views):
    return [{**view, "field": min(view["field"] * 3 // 2, 60_000)} for view in views]


# The time may go on each district, or on each postcard.
add(wider(views[0] for views in VIEWS_BY_DISTRICT), "Replace", "717 postcards added")
add(wider(AUTHORS_VIEWS), "Replace", "709 postcards added, 8 not added")
add(wider(AUTHORS_VIEWS), "Keep mine", "36 postcards added, 681 not added")
