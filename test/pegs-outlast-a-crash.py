#!/usr/bin/env python3
"""Earns three pegs in Chromium, kills it, and looks for the lines and pegs in the next one.

It's a script because a page test can close a tab, but can't kill a browser.
"""
import tempfile
import time

from support.chromium import TIED, serve_site, until_killed

PEGS = "document.querySelectorAll('.valley-card .earned').length"


def main():
    url = serve_site()
    with tempfile.TemporaryDirectory(ignore_cleanup_errors=True) as profile:
        with until_killed(profile, url) as browser:
            # Chromium writes a site's first change out within seconds, and then holds back the rest.
            browser.press("37", "49")
            time.sleep(6)
            browser.press("32", "52", "Start the afternoon", "Skip to sunset", "Valleys")
            browser.expect(PEGS, 3)
            time.sleep(5)

        with until_killed(profile, url) as browser:
            browser.press("Valleys")
            browser.expect(PEGS, 3)
            browser.expect(TIED, "12 32 37 49 52 60")


main()
