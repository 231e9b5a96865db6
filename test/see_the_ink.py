#!/usr/bin/env python3
"""Checks that each part of the sheets leaves ink that shows in gray, under the print styles.

A page test finds a part that's white, transparent, covered or clipped just where it should be. So
this takes a picture with each part and one without, and looks for the difference.
"""
from chromium import open_tab
from lessons import check, lesson, remind, tune

# How much darker or lighter a part has to make the sheet, where black on white is 255.
LEAST_CONTRAST = 80

# Arcs cross each other's boxes, so each kind is taken away by itself.
PARTS = [
    ".headline", ".subject", ".wording", ".step-number text", ".flag text",
    ".tune .curve", ".check .curve", ".remind .curve", ".arrow",
    ".dot", ".key-mark text", ".key-mark path", ".key-flag polygon",
    ".strip-title", ".strip-tuning",
    ".cut", ".fold", ".join", ".diamond", ".tab-words", ".foot text",
    ".metric", ".imperial", ".ruler text", ".sheet-heading", ".measured",
]

# This takes two sheets, with rates, wording and a flag on each. One flag is on a black key.
PLAIN = lesson([
    tune(49, 37, wording="Dead still"),
    tune(30, 25, wording="A slow roll"),
    check(49, 56, wording="Compare"),
    remind(58, wording="Mute the outer strings"),
    tune(29, 30),
])

# The second stage has earlier numbers on a white key and on a black one. A list follows its sheet.
# Step 3 has a flag, and step 4 a remark.
STAGED = lesson(
    [tune(49, 42), tune(42, 46),
     check(42, 47, wording="Compare"), check(44, 49, wording="Compare")],
    stages=[("", 0), ("Checks", 2)],
    test_notes=[44],
)
STAGED_PARTS = [
    ".strip-stage", ".earlier", ".label .remark", ".foot text", ".list-page text", ".listed polygon",
]

# The box around each match, in the picture's pixels. A part of the strip is cut down to its own
# piece, and left out if it belongs to another. One that isn't laid out at all has no box.
FIND = """selector => all(`.leaf ${selector}`).flatMap(part => {
    let { left, right, top, bottom, width, height } = part.getBoundingClientRect()
    if (width == 0 && height == 0) return [null]
    const leaf = part.closest('.leaf')
    if (leaf.querySelector('.paper')?.parentNode.contains(part)) {
        const cut = leaf.querySelector('.cut').getBoundingClientRect()
        const end = leaf.querySelector('.join')?.getBoundingClientRect().left ?? cut.right
        left = Math.max(left, cut.left)
        right = Math.min(right, end)
        if (right - left < Math.min(width, 10) - 0.01) return []
    }
    return [[left - 1, top - 1, right - left + 2, bottom - top + 2].map(px => px * devicePixelRatio)]
})"""

SET_VISIBILITY = """(selector, visibility) => {
    for (const part of all(`.leaf ${selector}`)) part.style.visibility = visibility
}"""

# The greatest difference in gray between two pictures, inside each box.
COMPARE = """async (pictures, boxes) => {
    const pens = await Promise.all(pictures.map(async picture => {
        const bytes = Uint8Array.from(atob(picture), letter => letter.charCodeAt(0))
        const image = await createImageBitmap(new Blob([bytes]))
        const pen = new OffscreenCanvas(image.width, image.height).getContext('2d')
        pen.filter = 'grayscale(1)'
        pen.drawImage(image, 0, 0)
        return pen
    }))
    return boxes.map(box => {
        if (!box) return 0
        const [before, after] = pens.map(pen => pen.getImageData(...box).data)
        return before.reduce((most, gray, at) => Math.max(most, Math.abs(gray - after[at])), 0)
    })
}"""


def take_picture(tab):
    return tab.call("Page.captureScreenshot")["data"]


def check_part(tab, whole, part):
    boxes = tab.run(FIND, part)
    assert boxes, f"no sheet has {part}"
    tab.run(SET_VISIBILITY, part, "hidden")
    contrasts = tab.run(COMPARE, [whole, take_picture(tab)], boxes)
    tab.run(SET_VISIBILITY, part, "")
    assert min(contrasts) >= LEAST_CONTRAST, f"{part} doesn't show: its contrasts are {contrasts}"


def check_sheets(tab, variant, sheets, parts, **settings):
    tab.open(variant, **settings)
    tab.call("Emulation.setEmulatedMedia", media="print")

    # This is as wide as A4 is inside its margins, and tall enough for all the sheets.
    tab.call("Emulation.setDeviceMetricsOverride",
             width=1062, height=720 * sheets, deviceScaleFactor=2, mobile=False)
    assert tab.count(".leaf") == sheets
    whole = take_picture(tab)
    for part in parts:
        check_part(tab, whole, part)


def check_gray_preview(tab):
    """The sheets keep their colors on paper, though their preview is gray."""
    tab.click("[role=tab]", "Print")
    tab.click("label", "Preview in gray")
    for media, wanted in [("screen", "grayscale(1)"), ("print", "none")]:
        tab.call("Emulation.setEmulatedMedia", media=media)
        found = tab.run("() => getComputedStyle(all('.sheets')[0]).filter")
        assert found == wanted, f"under the {media} styles, the sheets' filter is {found}"


def main():
    with open_tab() as tab:
        check_gray_preview(tab)
        check_sheets(tab, PLAIN, 2, PARTS)
        check_sheets(tab, STAGED, 3, STAGED_PARTS, lists_steps=True)


main()
