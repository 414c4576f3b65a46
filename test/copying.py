#!/usr/bin/env -S python3 -B
"""A page test's browser always lets the page copy, so this checks what's said when one refuses."""
from chromium import Tab, launch

REFUSE = "navigator.clipboard.writeText = () => Promise.reject(new Error('not allowed'))"
NOTICE = "This browser wouldn’t copy it. Share the page’s address instead."

with launch() as browser:
    tab = Tab(browser)
    tab.visit("/?loom=")
    tab.wait_for(".loom")
    tab.run(REFUSE)
    tab.click(tab.boxes(".actions button")[tab.texts(".actions button").index("Copy link")])
    tab.wait_until(f"document.body.innerText.includes({NOTICE!r})")
    assert "Copied" not in tab.texts("body")[0]
    tab.close()
