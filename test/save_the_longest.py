#!/usr/bin/env python3
"""Saves the longest lesson in the built page and opens it again, and tries huge files."""
import json
import time

from chromium import open_tab

# Gives the text of the file that's offered for download, if there is one.
SAVE = """async () => {
    let file = null
    URL.createObjectURL = offered => { file = offered; return '#' }
    HTMLAnchorElement.prototype.click = () => {}
    for (const name of ['This variant', 'Save as a file']) {
        [...document.querySelectorAll('button, [role=menuitem]')]
            .find(it => it.textContent.trim() == name).click()
        await new Promise(go => setTimeout(go, 100))
    }
    return file && file.text()
}"""

OPEN = """(text, padding) => {
    const chosen = new DataTransfer(), field = document.querySelector('[type=file]')
    chosen.items.add(new File([text, ' '.repeat(padding)], 'lesson.json'))
    field.files = chosen.files
    field.dispatchEvent(new Event('change', { bubbles: true }))
}"""

TOASTS = """async count => {
    const found = () => [...document.querySelectorAll('.toasts [data-kind=error]')]
    while (found().length < count) await new Promise(go => setTimeout(go, 10))
    return found().map(it => it.textContent)
}"""

TABS = ".variant-bar [role=tab]"


def lesson(steps, stages):
    return {
        "name": "Lesson",
        "steps": [{"id": at + 1, "action": {"tune": {"from": 37 + at % 12, "to": 49}},
                   "wording": "うなりをよく聞いて、" * 10,
                   "pin": {"across": at, "up": 40000}}
                  for at in range(steps)],
        "stages": [{"id": at + 1, "name": "音" * 32, "start": at * steps // stages}
                   for at in range(stages)],
        "test_notes": [33],
    }


def main():
    longest = lesson(1000, 100)
    with open_tab() as tab:
        tab.open({"variants": [longest]})
        saved = tab.run(SAVE)
        assert {part: json.loads(saved)[part] for part in longest} == longest
        tab.open({"variants": [lesson(300, 101)]})
        assert tab.run(SAVE) is None
        assert "“Lesson” is too large to save as a file" in tab.run(TOASTS, 1)[0]

    with open_tab() as tab:
        # The second is under 1 MB, and would take many minutes to lay out.
        crowd = {"name": "x", "steps": [{"id": n, "action": {"remind": 1}} for n in range(24_000)]}
        for count, file in enumerate([(saved, 50_000_000), (json.dumps(crowd), 0)], start=1):
            start = time.monotonic()
            tab.run(OPEN, *file)
            assert "is too large to be a strip" in tab.run(TOASTS, count)[-1]
            assert time.monotonic() - start < 8
        assert tab.run("tabs => document.querySelectorAll(tabs).length", TABS) == 1

        tab.run(OPEN, saved, 0)
        tab.wait_for(TABS + ":nth-child(2)")
        tab.load()
        assert tab.run(SAVE) == saved


main()
