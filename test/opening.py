#!/usr/bin/env -S python3 -B
"""Weaving holds the page up, so presses queue behind it. No time passes in a page test, so this
checks in a real browser what's drawn meanwhile, and that those presses are dropped."""
import time

from chromium import Tab, launch

# Notes each change in what the frames draw.
WATCH = """
window.drawn = []
requestAnimationFrame(function note() {
  const text = document.querySelector(".weaving, .round")?.innerText
  if (text && text != drawn.at(-1)) drawn.push(text)
  requestAnimationFrame(note)
})
"""


def open_by(tab, way, mode):
    if way == "address":
        return tab.visit(f"/?{mode}=77")
    if way == "back":
        tab.run(f"history.pushState(null, '', '?{mode}=77'); history.pushState(null, '', '?')")
        return tab.run("history.back()")
    tab.click(tab.boxes(".actions button")[0 if mode == "game" else 2])


with launch() as browser:
    for way in ["button", "address", "back"]:
        for mode, expected in [
            ("game", ["Knot 1 of 6"]),
            ("climb", ["Weaving the knots…", "Knot 1 of 21"]),
        ]:
            tab = Tab(browser)
            tab.call("Page.enable")
            tab.call("Page.addScriptToEvaluateOnNewDocument", source=WATCH)
            tab.visit("/")
            tab.wait_for(".welcome")
            before = time.time()
            open_by(tab, way, mode)
            tab.wait_for(".play")
            time.sleep(0.6)

            # These were made before it was on show, and only reach the page now.
            tab.click(tab.boxes(".controls button")[0], timestamp=before)
            for key in ["Enter", "1"]:
                tab.press(key, timestamp=before)
            assert tab.texts(".controls button") == ["Look"], (way, mode)
            assert tab.run("localStorage.length") == 0, (way, mode)
            assert tab.run("drawn") == expected, (way, mode, tab.run("drawn"))

            tab.press("Enter")
            tab.wait_for(".choices")
            tab.close()
