#!/usr/bin/env python3
"""Looks for the steps and the selected step's controls in small windows.

A page test's click scrolls whatever it must, even a panel that no finger or wheel can move.
"""
import itertools

from chromium import open_tab
from lessons import lesson, remind, tune

# These are the least that's allowed, and each side of every size at which the styles change.
WIDTHS = [320, 447, 448, 639, 640, 959, 960, 1280]
HEIGHTS = [320, 400, 480, 575, 576, 703, 704, 1100]

# The page is shown in a frame, since Chromium can hang if its own window is resized so often.
SHOW = """address => {
    document.body.innerHTML = `<iframe src="${address}" style="border: 0"></iframe>`
}"""

RESIZE = "(width, height) => { Object.assign(frames[0].frameElement, { width, height }) }"

# Scrolls only what a person can, and lists what's still cut off or covered. A control has to show
# whole. A row can be taller than its list, so its top and its bottom may show in turn.
OUT_OF_REACH = """selector => {
    const { document } = frames[0]
    const scroll = (element, share) => {
        for (let frame = element.parentElement; frame; frame = frame.parentElement) {
            const isPage = frame == document.documentElement
            if (!isPage && !/auto|scroll/.test(getComputedStyle(frame).overflowY)) continue
            const top = isPage ? 0 : frame.getBoundingClientRect().top + frame.clientTop
            const box = element.getBoundingClientRect()
            frame.scrollTop += box.top - top - (frame.clientHeight - box.height) * share
        }
    }
    const shows = (element, [across, down]) => {
        const { x, y, width, height } = element.getBoundingClientRect()
        const point = [x + 1 + across * (width - 2), y + 1 + down * (height - 2)]
        return element.contains(document.elementFromPoint(...point))
    }
    const reaches = (element, points) => [0.5, 0, 1].some(share => {
        scroll(element, share)
        return points.every(point => shows(element, point))
    })
    const [top, bottom, left, right] = [[0.5, 0], [0.5, 1], [0, 0.5], [1, 0.5]]
    const found = all(selector)
    if (!found.length) return [selector]
    return found
        .filter(it => it.matches('.step')
            ? !reaches(it, [top]) || !reaches(it, [bottom])
            : !reaches(it, [top, bottom, left, right]))
        .map(it => it.ariaLabel ?? it.textContent)
}"""


def show(tab, is_touch):
    tab.call("Emulation.setTouchEmulationEnabled", enabled=is_touch)
    tab.visit(tab.address + "no-page")
    tab.run(SHOW, tab.address)
    tab.wait_for(".step")
    assert tab.run("() => frames[0].matchMedia('(pointer: coarse)').matches") == is_touch


def expect_in_reach(tab, window, is_chosen=True):
    missing = tab.run(OUT_OF_REACH, ".step")
    if is_chosen:
        missing += tab.run(OUT_OF_REACH, ".inspector :is(button, input)")
    assert not missing, f"at {window}, no scrolling reaches {missing}"


def change_the_starter(tab):
    for window in [(844, 390, True), (667, 375, True), (844, 340, True), (320, 320, True),
                   (683, 330, False), (1024, 400, False)]:
        show(tab, window[2])
        tab.run(RESIZE, *window[:2])
        for number in [1, 17, 3]:
            tab.click(f".step[data-step='{number}']")
            expect_in_reach(tab, window)
        tab.click_buttons("Swap its notes")
        assert tab.texts(".step .subject")[2] == "D4 → A3"
        tab.click_buttons("Delete step")
        assert tab.count(".step .subject") == 16
        tab.click_buttons("Undo", "Undo")


def try_every_layout(tab):
    """The last step has all six buttons, and the longest words about its interval."""
    steps = [remind(40, wording="Listen. " * 12)] * 20
    steps.append(tune(2, 84, pin={"across": 0, "up": 40000}))
    tab.store(lesson(steps, stages=[("", 0), ("W" * 32, 10)]))
    for is_touch, is_chosen in itertools.product([True, False], repeat=2):
        show(tab, is_touch)
        if is_chosen:
            tab.click(".step[data-step='21']")
        for width, height in itertools.product(WIDTHS, HEIGHTS):
            tab.run(RESIZE, width, height)
            expect_in_reach(tab, (width, height, is_touch), is_chosen)


def main():
    for trial in [change_the_starter, try_every_layout]:
        with open_tab() as tab:
            trial(tab)


main()
