#!/usr/bin/env python3
"""Saves the longest lesson in the built page and opens it again, and tries huge files."""
import json
import time

from chromium import open_tab
from lessons import lesson, remind, tune

# This keeps the file that's offered for download, in place of downloading it.
CATCH_DOWNLOAD = """() => {
    window.offered = null
    URL.createObjectURL = file => { window.offered = file; return '#' }
    HTMLAnchorElement.prototype.click = () => {}
}"""

OPEN = """(text, padding) => {
    const chosen = new DataTransfer(), [field] = all('[type=file]')
    chosen.items.add(new File([text, ' '.repeat(padding)], 'lesson.json'))
    field.files = chosen.files
    field.dispatchEvent(new Event('change', { bubbles: true }))
}"""

ERRORS = ".toasts [data-kind=error]"
TABS = ".variant-bar [role=tab]"


def wordy_lesson(steps, stages):
    wording = "うなりをよく聞いて、" * 10
    return lesson(
        [tune(37 + at % 12, 49, wording=wording, pin={"across": at, "up": 40000})
         for at in range(steps)],
        stages=[("音" * 32, at * steps // stages) for at in range(stages)],
        test_notes=[33],
    )


def save(tab):
    """Gives the text of the saved file, if there is one."""
    tab.run(CATCH_DOWNLOAD)
    tab.click_buttons("This variant", "Save as a file")
    return tab.run("() => window.offered?.text()")


def main():
    longest = wordy_lesson(1000, 100)
    with open_tab() as tab:
        tab.open(longest)
        saved = save(tab)
        assert {part: json.loads(saved)[part] for part in longest} == longest
        tab.open(wordy_lesson(300, 101))
        assert save(tab) is None
        tab.wait_for(ERRORS)
        assert "“Lesson” is too large to save as a file" in tab.texts(ERRORS)[0]

    with open_tab() as tab:
        # The second is under 1 MB, and would take many minutes to lay out.
        crowd = lesson([remind(1)] * 24_000)
        for count, file in enumerate([(saved, 50_000_000), (json.dumps(crowd), 0)], start=1):
            start = time.monotonic()
            tab.run(OPEN, *file)
            tab.wait_for(ERRORS, "is too large to be a strip", count)
            assert time.monotonic() - start < 8
        assert tab.count(TABS) == 1

        tab.run(OPEN, saved, 0)
        tab.wait_for(TABS, count=2)
        tab.load()
        assert save(tab) == saved


main()
