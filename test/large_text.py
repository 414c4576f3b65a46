#!/usr/bin/env -S python3 -B
"""Every look has to show the whole knot and its answers, at the browser's font sizes 16 to 24. A
page test can't set those, so this plays the built site."""
import random

from chromium import Tab, launch

# The keys that answer each question correctly.
RIGHT = {"game=77": "312131215122", "climb=77": "111251222221412241222222221131213111512111"}

# The ground is all of the knot's tiles, and stays if a slow machine lets the clock run out.
KNOT = ".picture > .ground"


def set_up(tab, size, width, height):
    tab.call("Page.setFontSizes", fontSizes={"standard": size})
    tab.resize(width, height)
    tab.draw()


def start(browser, deal):
    tab = Tab(browser)
    stillness = {"name": "prefers-reduced-motion", "value": "reduce"}
    tab.call("Emulation.setEmulatedMedia", features=[stillness])
    tab.visit(f"/?{deal}")
    tab.wait_for(".play")
    return tab


def expect_in_view(tab, selector, case):
    width, height = tab.run("[visualViewport.width, visualViewport.height]")
    for box in tab.boxes(selector):
        assert 0 <= box["left"] < box["right"] <= width, (case, box)
        assert 0 <= box["top"] < box["bottom"] <= height, (case, box)


def look(tab, size, width, height):
    set_up(tab, size, width, height)
    case = (size, width, height, tab.texts(".round, h2"))
    tab.press("Enter")
    tab.wait_for(".choices")
    expect_in_view(tab, f"{KNOT}, .choices button", case)

    # The clock runs wherever the page is scrolled to.
    for top in [0, 10_000]:
        tab.run(f"scrollTo(0, {top})")
        expect_in_view(tab, KNOT, case)

    knot = tab.boxes(KNOT)[0]["width"]
    set_up(tab, 16, width, height)
    assert 2 * knot >= tab.boxes(KNOT)[0]["width"], (case, knot)


def answer(tab, key):
    tab.press(key)
    tab.wait_for(".breaks")
    tab.press("Enter")


def check_reported_windows(browser):
    # This goes as far as the follow-up to knot 19, which is a Frontispiece.
    climb = start(browser, "climb=77")
    for key in RIGHT["climb=77"][:37]:
        climb.press("Enter")
        answer(climb, key)
    saved = climb.run("JSON.stringify(localStorage)")

    for window in [
        (24, 640, 450), (24, 683, 384), (24, 568, 320), (24, 375, 553), (24, 320, 400),
        (20, 600, 420),
    ]:
        game = start(browser, "game=77")
        for key in RIGHT["game=77"][:3]:
            look(game, *window)
            answer(game, key)
        game.close()

        climb.run(f"Object.assign(localStorage, {saved}); document.body.remove()")
        climb.visit("/?climb=77")
        climb.wait_for(".play")
        assert climb.texts(".round, figcaption") == ["Knot 19 of 21", "Before", "After"]
        look(climb, *window)
    climb.close()


def draw_window(rng):
    """Half of the sides are at or just beside a limit, or a place where the layout changes."""
    while True:
        width = rng.choice([rng.randint(320, 1400), rng.choice([320, 567, 568, 640, 641, 960])])
        height = rng.choice([rng.randint(320, 1000), rng.choice([320, 380, 400, 640, 641, 960])])
        if width >= 568 or height >= 400:
            return rng.choice([16, 24, rng.randint(17, 23)]), width, height


def check_drawn_windows(browser, seed):
    rng = random.Random(seed)
    for deal, keys in RIGHT.items():
        tab = start(browser, deal)
        for key in keys:
            look(tab, *draw_window(rng))
            answer(tab, key)
        tab.close()


with launch() as browser:
    check_reported_windows(browser)
    check_drawn_windows(browser, seed=1)
