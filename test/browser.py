#!/usr/bin/env python3
# Opens pages from the built program, $PROGRAM, in Chromium, for what our own viewer can't show.
# It runs in an empty folder.
import base64
import json
import os
import re
import signal
import subprocess
import sys
import zlib
from collections import namedtuple
from pathlib import Path

PAPERS = {"A4": (210, 297), "US Letter": (215.9, 279.4)}  # Upright, as a printer starts out.
MM_PER_INCH = 25.4
MM_PER_POINT = MM_PER_INCH / 72
UNPRINTABLE = 5  # A printer can't reach this many millimeters at the edge of its paper.

Box = namedtuple("Box", "name font_size left top right bottom")


class Browser:
    """One tab, driven by the DevTools protocol, which Chromium speaks on descriptors 3 and 4."""

    def __enter__(self):
        command = (
            "exec chromium --headless --no-sandbox --disable-gpu --disable-dev-shm-usage"
            " --disable-background-networking --user-data-dir=profile --remote-debugging-pipe"
            " 3<&0 4>&1 < /dev/null > chromium.log 2>&1"
        )
        self.process = subprocess.Popen(
            command, shell=True, stdin=subprocess.PIPE, stdout=subprocess.PIPE
        )
        self.unread, self.session = b"", {}
        tab = self.call("Target.createTarget", url="about:blank")
        self.session = self.call("Target.attachToTarget", flatten=True, **tab)
        self.call("Page.enable")
        return self

    def __exit__(self, *_):
        self.process.stdin.close()  # Chromium quits when its pipe closes.
        self.process.wait()

    def wait_for(self, is_wanted):
        while True:
            while b"\0" not in self.unread:
                piece = self.process.stdout.read1()
                if not piece:
                    sys.exit("Chromium stopped: " + Path("chromium.log").read_text())
                self.unread += piece
            text, self.unread = self.unread.split(b"\0", 1)
            if is_wanted(message := json.loads(text)):
                return message

    def send(self, method, **params):
        request = {"id": 1, "method": method, "params": params, **self.session}
        self.process.stdin.write(json.dumps(request).encode() + b"\0")
        self.process.stdin.flush()

    def call(self, method, **params):
        self.send(method, **params)
        return self.wait_for(lambda message: "id" in message)["result"]

    def open(self, page):
        self.send("Page.navigate", url=Path(page).resolve().as_uri())
        self.wait_for(lambda message: "id" in message)
        self.call("Runtime.evaluate", awaitPromise=True, expression="""
            new Promise(done => document.readyState == "complete" ? done() : onload = done)
        """)

    def boxes(self, selector):
        """The box around each of these elements, in millimeters from the page's top left."""
        found = self.call("Runtime.evaluate", returnByValue=True, expression=f"""
            [...document.querySelectorAll({json.dumps(selector)})].map(element => {{
                const box = element.getBoundingClientRect()
                const line = Number(element.getAttribute("stroke-width")) / 2
                const mm = {MM_PER_INCH} / 96
                return [
                    element.textContent || element.getAttribute("d").slice(0, 40),
                    Number(element.getAttribute("font-size")),
                    box.left * mm - line, box.top * mm - line,
                    box.right * mm + line, box.bottom * mm + line,
                ]
            }})
        """)["result"]["value"]
        assert found, f"the page has no {selector}"
        return [Box(*values) for values in found]


def teddy(arguments, exit_code=0):
    run = subprocess.run([os.environ["PROGRAM"], *arguments.split()], capture_output=True)
    assert run.returncode == exit_code, run


def make_pages():
    """Every kind of page that the program makes, at every level."""
    teddy("sheet -s 7 -l 5 -o bear.svg")
    teddy("key -s 6 -l 5 -o key.svg")
    teddy(f"key -s {2**64 - 1} -l 5 -o longest-footer.svg")
    teddy("year bears -s 1 -w 5")

    # A year that can't save a sheet leaves the page for an unfinished key.
    os.makedirs("stopped/sheet-01.svg")
    teddy("year stopped -s 1", exit_code=1)
    return [page for page in sorted(Path().glob("**/*.svg")) if page.is_file()]


def printing_faults(browser):
    """Prints the open page on each paper, with the settings that the print dialog begins with."""
    for paper, (short, long) in PAPERS.items():
        pdf = base64.b64decode(browser.call(
            "Page.printToPDF",
            paperWidth=short / MM_PER_INCH,
            paperHeight=long / MM_PER_INCH,
            preferCSSPageSize=True,
        )["data"])
        sizes = [
            (round(float(width) * MM_PER_POINT), round(float(height) * MM_PER_POINT))
            for width, height in re.findall(rb"/MediaBox \[0 0 (\S+) (\S+)\]", pdf)
        ]
        if sizes != [(round(long), round(short))]:
            yield f"on {paper} it prints as pages of {sizes} mm"

        # The first matrix takes the printer's dots to points, and the second takes the SVG's units
        # to dots. Chromium rounds the page to whole pixels, which is worth 0.01 mm in 24.
        drawing = zlib.decompress(re.search(rb"stream\n(.*?)\nendstream", pdf, re.S)[1])
        dots, units = re.findall(rb"(\S+) 0 0 (\S+) \S+ \S+ cm", drawing)[:2]
        hole = [24 * abs(float(a) * float(b)) * MM_PER_POINT for a, b in zip(dots, units)]
        if any(abs(side - 24) > 0.02 for side in hole):
            yield f"on {paper} a hole is {hole[0]:.2f} by {hole[1]:.2f} mm"

        # The outlines go around all the fabric.
        for box in browser.boxes("text, [stroke]"):
            if min(box.left, box.top, long - box.right, short - box.bottom) < UNPRINTABLE:
                yield f"on {paper} it's cut off at {box}"


def gap(a, b):
    return max(a.left - b.right, b.left - a.right, a.top - b.bottom, b.top - a.bottom)


def lettering_faults(browser):
    """No lettering may be small, or come near other lettering, a patch, a frame or a bar."""
    lines = browser.boxes("text")
    offers = browser.boxes("svg > g:not(:first-of-type) > path")  # The first group is the bear.
    for index, line in enumerate(lines):
        if line.font_size < (2.6 if line.name.startswith("Level ") else 2.9):
            yield f"{line} is too small"
        for other in lines[:index] + offers:
            if gap(line, other) < 0.5:
                yield f"{line} isn't clear of {other}"


def main():
    signal.alarm(300)
    faults = []
    pages = make_pages()
    with Browser() as browser:
        for page in pages:
            browser.open(page)
            faults += [f"{page}: {fault}" for fault in printing_faults(browser)]
            if "The Mended Bear" in page.read_text("utf-8"):
                faults += [f"{page}: {fault}" for fault in lettering_faults(browser)]
    sys.exit("\n".join(faults) or 0)


main()
