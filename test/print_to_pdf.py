#!/usr/bin/env python3
"""Prints the built page to a PDF on each paper, and measures what's in the PDF.

A page test can't see how a browser breaks pages, or whether it shrinks them to fit.
"""
import http.server
import json
import os
import re
import shutil
import subprocess
import sys
import tempfile
import threading
import zlib
from pathlib import Path

MM_PER_POINT = 25.4 / 72
KEYBOARD_WIDTH = 1274
PIECE_HEIGHT = 142
TAB_WIDTH = 12

# Each paper's width and height in millimeters, and the sheets that a whole keyboard takes.
PAPERS = {
    "a4": (297, 210, 5),
    "letter": (279.4, 215.9, 6),
    "legal": (355.6, 215.9, 5),
    "a3": (420, 297, 4),
}


class Site(http.server.SimpleHTTPRequestHandler):
    """Serves the built site. An address such as /a4 saves a strip for that paper, and opens it."""

    def __init__(self, *args):
        super().__init__(*args, directory=os.environ["SITE"])

    def do_GET(self):
        paper = self.path[1:]
        if paper not in PAPERS:
            return super().do_GET()
        book = json.dumps({
            "keyboard": {"width": KEYBOARD_WIDTH * 1000},
            "variants": [{"name": "Lesson", "steps": []}],
            "paper": paper,
            "prints_every_key": True,
        })
        script = f"localStorage['tuning-strips'] = '{book}'; location = '/'"
        self.send_response(200)
        self.send_header("Content-Type", "text/html")
        self.end_headers()
        self.wfile.write(f"<script>{script}</script>".encode())

    def log_message(self, *args):
        pass


def print_to_pdf(chromium, address):
    with tempfile.TemporaryDirectory(ignore_cleanup_errors=True) as folder:
        subprocess.run(
            [chromium, "--headless", "--no-sandbox", "--disable-background-networking",
             "--virtual-time-budget=5000", f"--user-data-dir={folder}",
             f"--print-to-pdf={folder}/strip.pdf", address],
            check=True, capture_output=True, timeout=90,
        )
        return Path(folder, "strip.pdf").read_bytes()


def cut_widths(pdf):
    """Yields the width on paper of each piece's outline, in millimeters."""
    for stream in re.findall(rb"FlateDecode\s*/Length \d+>> stream\n(.*?)\nendstream", pdf, re.S):
        scales = [MM_PER_POINT]
        lines = [line.split() for line in zlib.decompress(stream).splitlines() if line.split()]
        for (*numbers, operator), following in zip(lines, lines[1:]):
            if operator == b"q":
                scales.append(scales[-1])
            elif operator == b"Q" and len(scales) > 1:
                scales.pop()
            elif operator == b"cm" and len(numbers) == 6:
                scales[-1] *= float(numbers[0])
            elif operator == b"re" and following == [b"S"] and float(numbers[3]) == PIECE_HEIGHT:
                yield float(numbers[2]) * scales[-1]


def check(paper, pdf):
    width, height, sheets = PAPERS[paper]
    pages = re.findall(rb"/MediaBox \[0 0 ([\d.]+) ([\d.]+)\]", pdf)
    assert len(pages) == sheets, f"{paper} took {len(pages)} sheets"
    for page in pages:
        across, down = (float(points) * MM_PER_POINT for points in page)
        assert abs(across - width) < 0.5 and abs(down - height) < 0.5, f"{paper}: {across} by {down}"

    glued = sum(cut_widths(pdf)) - (sheets - 1) * TAB_WIDTH
    assert abs(glued - KEYBOARD_WIDTH) < 0.1, f"on {paper}, the glued strip is {glued} mm long"


def main():
    chromium = os.environ.get("CHROME_PATH") or shutil.which("chromium")
    if not chromium:
        Path(os.environ["SKIP_FILE"]).write_text("Chromium isn't installed.")
        sys.exit()

    server = http.server.ThreadingHTTPServer(("127.0.0.1", 0), Site)
    threading.Thread(target=server.serve_forever, daemon=True).start()
    for paper in PAPERS:
        check(paper, print_to_pdf(chromium, f"http://127.0.0.1:{server.server_port}/{paper}"))


main()
