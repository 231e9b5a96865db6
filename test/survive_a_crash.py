#!/usr/bin/env python3
"""Adds a step, kills the browser, and looks for the step when it's started again.

A page test's storage never loses a write, but a real browser holds them back for up to a minute.
"""
import tempfile
import time

from chromium import open_tab

# This is less than the five seconds that Chromium waits before it first writes localStorage.
SECONDS_TO_CRASH = 3

# What a crash took comes back a moment after the page opens.
SHOWS_STEP = """async subject => {
    for (let tries = 0; tries < 200; tries++) {
        if (document.querySelector('#step-list').textContent.includes(subject)) return true
        await new Promise(go => setTimeout(go, 100))
    }
    return false
}"""


def main():
    with tempfile.TemporaryDirectory(ignore_cleanup_errors=True) as profile:
        with open_tab(profile) as tab:
            for key in ["A4", "A5"]:
                tab.run("key => document.querySelector(`.key[aria-label=${key}]`).click()", key)
            assert tab.run(SHOWS_STEP, "A4 → A5"), "the step wasn't added"
            time.sleep(SECONDS_TO_CRASH)
            tab.crash()

        with open_tab(profile) as tab:
            assert tab.run(SHOWS_STEP, "A4 → A5"), "the crash lost the step"


main()
