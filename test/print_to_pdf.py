#!/usr/bin/env python3
"""Prints the built page to a PDF on each paper, and measures what's in the PDF.

A page test can't see how a browser breaks pages, or whether it shrinks them to fit.
"""
import base64
import re
import zlib

from chromium import open_tab
from lessons import lesson, remind

MM_PER_POINT = 25.4 / 72
KEYBOARD_WIDTH = 1274
PIECE_HEIGHT = 154
TAB_WIDTH = 12

# Each paper's width and height in millimeters, and the sheets that a whole keyboard takes.
PAPERS = {
    "a4": (297, 210, 5),
    "letter": (279.4, 215.9, 6),
    "legal": (355.6, 215.9, 5),
    "a3": (420, 297, 4),
}


def open_strip(tab, paper, variant=lesson([]), width=KEYBOARD_WIDTH, **settings):
    tab.open(variant, keyboard={"width": width * 1000}, paper=paper, prints_every_key=True,
             **settings)


def print_to_pdf(tab):
    return base64.b64decode(tab.call("Page.printToPDF", preferCSSPageSize=True)["data"])


def cut_widths(pdf):
    """Yields the width on paper of each piece's outline, in millimeters."""
    for stream in re.findall(rb"FlateDecode\s*/Length \d+>> stream\n(.*?)\nendstream", pdf, re.S):
        scales = [MM_PER_POINT]
        lines = [line.split() for line in zlib.decompress(stream).splitlines() if line.split()]
        for (*numbers, operator), following in zip(lines, lines[1:]):
            if operator == b"q":
                scales.append(scales[-1])
            elif operator == b"Q" and len(scales) > 1:
                scales.pop()
            elif operator == b"cm" and len(numbers) == 6:
                scales[-1] *= float(numbers[0])
            elif operator == b"re" and following == [b"S"] and float(numbers[3]) == PIECE_HEIGHT:
                yield float(numbers[2]) * scales[-1]


def check(paper, pdf):
    width, height, sheets = PAPERS[paper]
    pages = re.findall(rb"/MediaBox \[0 0 ([\d.]+) ([\d.]+)\]", pdf)
    assert len(pages) == sheets, f"{paper} took {len(pages)} sheets"
    for page in pages:
        across, down = (float(points) * MM_PER_POINT for points in page)
        assert abs(across - width) < 0.5 and abs(down - height) < 0.5, f"{paper}: {across} by {down}"

    glued = sum(cut_widths(pdf)) - (sheets - 1) * TAB_WIDTH
    assert abs(glued - KEYBOARD_WIDTH) < 0.1, f"on {paper}, the glued strip is {glued} mm long"


# The size on paper of the list's smallest type, in points.
SMALLEST_TYPE = """() => Math.min(...all('.list-page text').map(
    words => parseFloat(getComputedStyle(words).fontSize) * words.getScreenCTM().a * 72 / 96))"""


def check_stages(tab, paper):
    """Two whole strips and a long list take a page to each leaf, and nothing is shrunk to fit."""
    steps = [remind(1 + at, wording="Listen " * (at % 15)) for at in range(80)]
    staged = lesson(steps, stages=[("", 0), ("", 30), ("", 30)], name="音" * 48)
    open_strip(tab, paper, staged, lists_steps=True)
    sheets = PAPERS[paper][2]
    listed = tab.count(".list-page")
    pdf = print_to_pdf(tab)
    pages = pdf.count(b"/MediaBox")
    assert listed > 1 and pages == 2 * sheets + listed, f"{paper}: {pages} pages, {listed} listed"

    glued = sum(cut_widths(pdf)) - 2 * (sheets - 1) * TAB_WIDTH
    assert abs(glued - 2 * KEYBOARD_WIDTH) < 0.2, f"on {paper}, two strips are {glued} mm long"

    tab.call("Emulation.setEmulatedMedia", media="print")
    smallest = tab.run(SMALLEST_TYPE)
    tab.call("Emulation.setEmulatedMedia", media="")
    assert smallest >= 10, f"on {paper}, the list has type of {smallest} points"


def main():
    with open_tab() as tab:
        for paper in PAPERS:
            open_strip(tab, paper)
            check(paper, print_to_pdf(tab))
            check_stages(tab, paper)

        # The browser's Print command can come before she has left the field.
        open_strip(tab, "a4", width=1225)
        tab.focus('[aria-label="Measured width"]')
        tab.call("Input.insertText", text=str(KEYBOARD_WIDTH))
        check("a4", print_to_pdf(tab))


main()
