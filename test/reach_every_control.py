#!/usr/bin/env python3
"""Looks for the steps and the selected step's controls in small windows.

A page test's click scrolls whatever it must, even a panel that no finger or wheel can move.
"""
from chromium import open_tab

# Scrolls only what a person can, and lists what's still cut off or covered. A control has to show
# whole. A row can be taller than its list, so its middle will do.
OUT_OF_REACH = """selector => {
    const scroll = (element, share) => {
        for (let frame = element.parentElement; frame; frame = frame.parentElement) {
            const isPage = frame == document.documentElement
            if (!isPage && !/auto|scroll/.test(getComputedStyle(frame).overflowY)) continue
            const top = isPage ? 0 : frame.getBoundingClientRect().top + frame.clientTop
            const box = element.getBoundingClientRect()
            frame.scrollTop += box.top - top - (frame.clientHeight - box.height) * share
        }
    }
    const shows = element => {
        const { x, y, width, height } = element.getBoundingClientRect()
        const edges = [[1, height / 2], [width - 1, height / 2], [width / 2, 1], [width / 2, height - 1]]
        return (element.matches('.step') ? [[width / 2, height / 2]] : edges).every(
            ([across, down]) => element.contains(document.elementFromPoint(x + across, y + down)))
    }
    const found = [...document.querySelectorAll(selector)]
    if (!found.length) return [selector]
    return found.filter(it => ![0.5, 0, 1].some(share => (scroll(it, share), shows(it))))
        .map(it => it.ariaLabel ?? it.textContent)
}"""

CLICK = """async selector => {
    document.querySelector(selector).click()
    await new Promise(go => setTimeout(go, 50))
}"""

SUBJECTS = "() => [...document.querySelectorAll('.step .subject')].map(it => it.textContent)"


def resize(tab, width, height, is_touch):
    tab.call("Emulation.setTouchEmulationEnabled", enabled=is_touch)
    tab.call("Emulation.setDeviceMetricsOverride", width=width, height=height,
             deviceScaleFactor=1, mobile=False)


def expect_in_reach(tab, window):
    missing = tab.run(OUT_OF_REACH, ".step") + tab.run(OUT_OF_REACH, ".inspector :is(button, input)")
    assert not missing, f"at {window}, no scrolling reaches {missing}"


def change_the_starter(tab):
    for window in [(844, 390, True), (667, 375, True), (844, 340, True), (320, 320, True),
                   (683, 330, False), (1024, 400, False)]:
        resize(tab, *window)
        tab.load()
        for number in [1, 17, 3]:
            tab.run(CLICK, f".step[data-step='{number}']")
            expect_in_reach(tab, window)
        tab.run(CLICK, "[aria-label='Swap its notes']")
        assert tab.run(SUBJECTS)[2] == "D4 → A3"
        tab.run(CLICK, "[aria-label='Delete step']")
        assert len(tab.run(SUBJECTS)) == 16
        for _ in range(2):
            tab.run(CLICK, "[aria-label=Undo]")


def main():
    with open_tab() as tab:
        change_the_starter(tab)


main()
