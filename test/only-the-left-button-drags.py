#!/usr/bin/env python3
"""Drags from 37 to 49 in First Wash, with the right mouse button and then with the left.

It's a script because a page test can only drag with the left.
"""
import tempfile
import time

from support.chromium import TIED, serve_site, until_killed

IN_HAND = "document.querySelectorAll('[aria-pressed=true]').length"


def middle_of(browser, height):
    box = browser.read(f"document.getElementById('hook-{height}').getBoundingClientRect().toJSON()")
    return {"x": box["x"] + box["width"] / 2, "y": box["y"] + box["height"] / 2}


def drag(browser, button):
    start, end = middle_of(browser, 37), middle_of(browser, 49)
    for step, at in [("mousePressed", start), ("mouseMoved", end), ("mouseReleased", end)]:
        browser.call("Input.dispatchMouseEvent", type=step, button=button, clickCount=1, **at)
        time.sleep(0.3)


def main():
    url = serve_site()
    with tempfile.TemporaryDirectory(ignore_cleanup_errors=True) as profile:
        with until_killed(profile, url) as browser:
            browser.call("Emulation.setDeviceMetricsOverride",
                         width=1280, height=800, deviceScaleFactor=1, mobile=False)
            browser.expect(TIED, "12 60")
            drag(browser, "right")
            browser.expect(f"[{TIED}, {IN_HAND}]", ["12 60", 0])

            # This shows that the drag was aimed well enough to have hung a line.
            drag(browser, "left")
            browser.expect(f"[{TIED}, {IN_HAND}]", ["12 37 49 60", 0])


main()
