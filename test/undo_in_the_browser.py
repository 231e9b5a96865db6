#!/usr/bin/env python3
"""Types in each field, and then gives the browser's own Undo and Redo from everywhere else.

A page test can't give those commands, which are in the browser's menus.
"""
from chromium import open_tab
from lessons import lesson, remind

WIDTH, PITCH = '[aria-label="Measured width"]', '[aria-label="Pitch in hertz"]'
TYPED = {WIDTH: "1232", PITCH: "415", '[aria-label="Offset of C"]': "6", "#wording": "slow"}

LOOK = """async () => {
    await pause(20)
    return all('.design input').map(field => field.value)
        .concat(all('.measured')[0].textContent, all('.step')[0].textContent)
}"""


def type_in(tab, field, text):
    tab.focus(field)
    for letter in text:
        tab.press(letter, text=letter)


def press_z(tab, shift=False):
    tab.press("z", code="KeyZ", windowsVirtualKeyCode=90, modifiers=10 if shift else 2)


def from_the_menu(tab, command):
    tab.press("F13", commands=[command])


def from_a_script(tab, command):
    tab.run("command => document.execCommand(command)", command)


def expect_no_change(tab, give, last, cursor):
    """Only a menu's command has to leave the cursor, since a script's can't be stopped."""
    before = tab.run(LOOK)
    for command in ["undo"] * len(TYPED) + ["redo"] * len(TYPED):
        tab.focus(cursor)
        give(tab, command)
        case = f"{command} {give.__name__} at {cursor}, after typing in {last}"
        assert tab.run(LOOK) == before, f"{case}: {before} became {tab.run(LOOK)}"
        if give is from_the_menu:
            assert tab.run("it => document.activeElement.matches(it)", cursor), case


def type_in_each(tab, last):
    for field in sorted(TYPED, key=lambda field: field == last):
        type_in(tab, field, TYPED[field])
        tab.focus(".step")


def main():
    with open_tab() as tab:
        tab.open(lesson([remind(40)], tuning={"temperament": "own"}))
        tab.click(".step")
        tab.wait_for("#wording")
        for give in [from_the_menu, from_a_script]:
            for last in TYPED:
                for cursor in [*TYPED, ".step"]:
                    type_in_each(tab, last)
                    expect_no_change(tab, give, last, cursor)

        # In a dialog the keys are the browser's, and go no further back than the dialog's text.
        type_in_each(tab, WIDTH)
        before = tab.run(LOOK)
        assert before[:3] == ["1232", "415", "6"] and "slow" in before, before
        tab.click_buttons("This variant", "Rename…")
        type_in(tab, "dialog input", "Monday")
        for shift, name in [(False, "Lesson"), (True, "Monday")]:
            for _ in range(10):
                press_z(tab, shift)
            assert tab.run("() => all('dialog input')[0].value") == name
            assert tab.run(LOOK) == before


main()
