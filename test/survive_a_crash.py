#!/usr/bin/env python3
"""Adds a step, kills the browser, and looks for the step when it's started again.

A page test's storage never loses a write, but a real browser holds them back for up to a minute.
"""
import tempfile
import time

from chromium import open_tab

# This is less than the five seconds that Chromium waits before it first writes localStorage.
SECONDS_TO_CRASH = 3

# What a crash took comes back a moment after the page opens.
SECONDS_TO_SHOW = 20


def main():
    with tempfile.TemporaryDirectory(ignore_cleanup_errors=True) as profile:
        with open_tab(profile) as tab:
            tab.click_buttons("A4", "A5")
            tab.wait_for("#step-list", "A4 → A5", seconds=SECONDS_TO_SHOW)
            time.sleep(SECONDS_TO_CRASH)
            tab.crash()

        with open_tab(profile) as tab:
            tab.wait_for("#step-list", "A4 → A5", seconds=SECONDS_TO_SHOW)


main()
