#!/usr/bin/env python3
# Opens pages from the built program, $PROGRAM, in Chromium, for what our own viewer can't show.
# It runs in an empty folder.
import base64
import json
import os
import re
import signal
import subprocess
import sys
import zlib
from collections import namedtuple
from pathlib import Path

PAPERS = {"A4": (210, 297), "US Letter": (215.9, 279.4)}  # Upright, as a printer starts out.
MM_PER_INCH = 25.4
MM_PER_POINT = MM_PER_INCH / 72
UNPRINTABLE = 5  # A printer can't reach this many millimeters at the edge of its paper.

Box = namedtuple("Box", "name font_size left top right bottom")


class Browser:
    """One tab, driven by the DevTools protocol, which Chromium speaks on descriptors 3 and 4."""

    def __enter__(self):
        command = (
            "exec chromium --headless --no-sandbox --disable-gpu --disable-dev-shm-usage"
            " --disable-background-networking --user-data-dir=profile --remote-debugging-pipe"
            " 3<&0 4>&1 < /dev/null > chromium.log 2>&1"
        )
        self.process = subprocess.Popen(
            command, shell=True, stdin=subprocess.PIPE, stdout=subprocess.PIPE
        )
        self.unread, self.session = bytearray(), {}
        tab = self.call("Target.createTarget", url="about:blank")
        self.session = self.call("Target.attachToTarget", flatten=True, **tab)
        self.call("Page.enable")
        self.call(
            "Emulation.setDeviceMetricsOverride",
            width=1200, height=900, deviceScaleFactor=1, mobile=False,
        )
        return self

    def __exit__(self, *_):
        self.process.stdin.close()  # Chromium quits when its pipe closes.
        self.process.wait()

    def wait_for(self, is_wanted):
        while True:
            piece = self.unread
            while b"\0" not in piece:
                piece = self.process.stdout.read1()
                if not piece:
                    sys.exit("Chromium stopped: " + Path("chromium.log").read_text())
                self.unread += piece
            text, self.unread = self.unread.split(b"\0", 1)
            if is_wanted(message := json.loads(text)):
                return message

    def send(self, method, **params):
        request = {"id": 1, "method": method, "params": params, **self.session}
        self.process.stdin.write(json.dumps(request).encode() + b"\0")
        self.process.stdin.flush()

    def call(self, method, **params):
        self.send(method, **params)
        return self.wait_for(lambda message: "id" in message)["result"]

    def open(self, page):
        self.send("Page.navigate", url=Path(page).resolve().as_uri())
        self.wait_for(lambda message: "id" in message)
        self.call("Runtime.evaluate", awaitPromise=True, expression="""
            new Promise(done => document.readyState == "complete" ? done() : onload = done)
        """)

    def evaluate(self, expression, page=0):
        """In the expression, `page` is the open file's picture with this index."""
        return self.call("Runtime.evaluate", returnByValue=True, expression=f"""
            (page => {expression})(document.querySelectorAll("svg")[{page}])
        """)["result"]["value"]

    def boxes(self, selector, page=0):
        """The box around each of these elements, in millimeters from the page's top left."""
        found = self.evaluate(f"""
            [...page.querySelectorAll({json.dumps(selector)})].map(element => {{
                const box = element.getBoundingClientRect()
                const {{x, y}} = page.getBoundingClientRect()
                const line = Number(element.getAttribute("stroke-width")) / 2
                const mm = {MM_PER_INCH} / 96
                return [
                    element.textContent || element.getAttribute("d").slice(0, 40),
                    Number(element.getAttribute("font-size")),
                    (box.left - x) * mm - line, (box.top - y) * mm - line,
                    (box.right - x) * mm + line, (box.bottom - y) * mm + line,
                ]
            }})
        """, page)
        assert found, f"the page has no {selector}"
        return [Box(*values) for values in found]

    def photograph(self, page=0):
        """Returns a PNG of the page, once it has hidden its heading and moved it to the top."""
        self.evaluate("""{
            for (const heading of page.querySelectorAll(":scope > :is(text, [stroke])")) {
                if (heading.getBBox().y < 30) heading.style.display = "none"
            }
            document.querySelectorAll("svg").forEach(other => other.style = "")
            // Chromium rounds a file's own picture to whole pixels, so this takes 4 to a millimeter.
            page.style = "position: fixed; left: 0; top: 0; width: 1116px; height: 840px"
            return true
        }""", page)
        area = {"x": 0, "y": 0, "width": 1116, "height": 840, "scale": 1}
        return self.call("Page.captureScreenshot", clip=area)["data"]


def teddy(arguments, exit_code=0):
    run = subprocess.run([os.environ["PROGRAM"], *arguments.split()], capture_output=True)
    assert run.returncode == exit_code, run
    return run.stdout.decode()


def make_pages():
    """Every kind of page that the program makes, at every level."""
    teddy("sheet -s 7 -l 5 -o bear.svg")
    teddy("sheet -s 7 -l 5 --letters -o tagged.svg")
    teddy("key -s 6 -l 5 -o key.svg")
    teddy(f"key -s {2**64 - 1} -l 5 -o longest-footer.svg")
    teddy("year bears -s 1 -w 5")

    # A year that can't save a sheet leaves the page for an unfinished key.
    os.makedirs("stopped/sheet-01.svg")
    teddy("year stopped -s 1", exit_code=1)
    return [page for page in sorted(Path().glob("**/*.svg")) if page.is_file()]


def printing_faults(browser, page_count=1):
    """Prints the open file on each paper, with the settings that the print dialog begins with."""
    for paper, (short, long) in PAPERS.items():
        pdf = base64.b64decode(browser.call(
            "Page.printToPDF",
            paperWidth=short / MM_PER_INCH,
            paperHeight=long / MM_PER_INCH,
            preferCSSPageSize=True,
        )["data"])
        sizes = [
            (round(float(width) * MM_PER_POINT), round(float(height) * MM_PER_POINT))
            for width, height in re.findall(rb"/MediaBox \[0 0 (\S+) (\S+)\]", pdf)
        ]
        if sizes != [(round(long), round(short))] * page_count:
            yield f"on {paper} it prints as pages of {sizes} mm"
            continue

        # The first matrix takes the printer's dots to points, and the second takes the SVG's units
        # to dots. Chromium rounds the page to whole pixels, which is worth 0.01 mm in 24.
        for number in re.findall(rb"/Contents (\d+) 0 R", pdf):
            stream = re.search(rb"\n%s 0 obj.*?stream\n(.*?)\nendstream" % number, pdf, re.S)[1]
            drawing = zlib.decompress(stream)[:1000]
            dots, units = re.findall(rb"(\S+) 0 0 (\S+) (\S+) (\S+) cm", drawing)[:2]
            hole = [24 * abs(float(a) * float(b)) * MM_PER_POINT for a, b in zip(dots[:2], units)]
            if any(abs(side - 24) > 0.02 for side in hole):
                yield f"on {paper} a hole is {hole[0]:.2f} by {hole[1]:.2f} mm"
            if any(abs(float(offset)) > 1 for offset in units[2:]):
                yield f"on {paper} a page starts {units[2:]} dots from the corner"

        # The outlines go around all the fabric.
        for page in range(page_count):
            for box in browser.boxes("text, [stroke]", page):
                if min(box.left, box.top, long - box.right, short - box.bottom) < UNPRINTABLE:
                    yield f"on {paper} it's cut off at {box}"


def gap(a, b):
    return max(a.left - b.right, b.left - a.right, a.top - b.bottom, b.top - a.bottom)


def lettering_faults(browser):
    """No lettering may be small, or come near other lettering, a patch, a frame or a bar."""
    lines = browser.boxes("text")
    offers = browser.boxes("svg > g:not(:first-of-type) > path")  # The first group is the bear.
    for index, line in enumerate(lines):
        if line.font_size < (2.6 if line.name.startswith("Level ") else 2.9):
            yield f"{line} is too small"
        for other in lines[:index] + offers:
            if gap(line, other) < 0.5:
                yield f"{line} isn't clear of {other}"


def tag_faults(browser, letters, page=0):
    """Each patch has the letter that's under it on a white tag, 1.5 mm in from its top left."""
    offer = "svg > g:not(:first-of-type) > "
    cuts = browser.boxes(offer + "[stroke]", page)  # A cutting line is 0.3 mm wide, and outside.
    tags = browser.boxes(offer + "[fill='#ffffff']", page)
    lines = browser.boxes(offer + "text", page)
    patches = zip(letters, cuts, tags, lines[::2], lines[1::2], strict=True)
    for letter, cut, tag, on, under in patches:
        sides = [tag.left - cut.left, tag.top - cut.top, tag.right - cut.left, tag.bottom - cut.top]
        if [round(side, 1) for side in sides] != [1.8, 1.8, 7.8, 7.8]:
            yield f"{letter}'s tag is at {sides}"
        if not (on.name == under.name == letter and 0 < under.top - cut.bottom < 2):
            yield f"{letter} has {on} on it and {under} under it"
        overhang = max(
            tag.left - on.left, tag.top - on.top, on.right - tag.right, on.bottom - tag.bottom
        )
        if on.font_size < 4 or overhang > 0:
            yield f"{on} is too small, or isn't inside {tag}"

    looks = browser.evaluate(f"""
        [...page.querySelectorAll("{offer}text > tspan")].map(letter => {{
            const {{a, b, c, d}} = letter.getCTM(), {{fontWeight, fill}} = getComputedStyle(letter)
            return [a > 0 && d > 0 && b == 0 && c == 0, fontWeight, fill]
        }})
    """, page)
    if looks != [[True, "700", "rgb(74, 50, 38)"]] * len(lines):
        yield f"the letters aren't all upright, bold and dark: {looks}"


# Each is hard to show in its own way. The rest of a full class have ordinary names.
NAMES = [
    "W" * 30, "W" * 19, "@" * 19, "Œ" * 21, "Ǆ" * 30, "Ǆ" * 13, "‱" * 30, "‱" * 7, "😴" * 30,
    "美" * 30, "\ufdfd" * 30, "i", "Zoë <b> & O'Neil", "</svg>&lt;", "Mary     Jo", "Mary Jo",
    "Nguyễn Ẩn Ỵgjpq", "Zoe\u0308", "Александра Щербакова-Жукова", "שרה ב.", "\u202eAna",
    "عبد الرحمن بن محمد آل سعود", "Maximiliana Featherstonehaugh",
]


def name_faults(browser, page, name):
    """The name is there once, with all its spaces, and nothing at all comes near it."""
    boxes = browser.boxes("text, [stroke]", page)
    [shown] = [box for box in boxes if box.name == name]
    for other in boxes:
        if other is not shown and gap(shown, other) < 0.3:
            yield f"{shown} isn't clear of {other}"

    drawn = browser.evaluate(f"""
        [...page.querySelectorAll("text")].find(text => text.textContent == {json.dumps(name)})
            .getNumberOfChars()
    """, page)
    if drawn != len(name.encode("utf-16-le")) // 2:
        yield f"only {drawn} characters of {name} are drawn"


def class_faults(browser, names, has_keys, has_tags=False):
    """Makes a class's document, with the children at each level in turn, and looks at each page."""
    Path("list.txt").write_text(
        "".join(f"{name}, {5 - index % 5}\n" for index, name in enumerate(names)), "utf-8"
    )
    tagging = " --letters" * has_tags
    options = " --keys" * has_keys + tagging
    printed = teddy("class list.txt -s 3 --week 53 -w 53 -o week.html" + options)
    rows = re.findall(r"(.*): level (\d), seed (\d+): (.*)\n", printed)
    assert [row[0] for row in rows] == names, printed

    browser.open("week.html")
    count = len(names)
    yield from printing_faults(browser, count + 1 + count * has_keys)

    # Under the heading and the four columns' titles, the page of answers has what was printed.
    answers = browser.boxes("text", count)
    if [box.name for box in answers[5:]] != [cell for row in rows for cell in row]:
        yield "the page of answers isn't what was printed"
    for index, box in enumerate(answers):
        if box.font_size < 3 or any(gap(box, other) < 0.3 for other in answers[:index]):
            yield f"{box} is too small, or isn't clear"

    samples = {}  # A page of each level and the last, by the command that makes it alone.
    for index, (name, level, seed, letters) in enumerate(rows):
        yield from name_faults(browser, count, name)
        if has_tags:
            yield from tag_faults(browser, "ABCDEFGHIJKLMNO"[:3 * letters.count("=")], index)
        for kind, page in [("sheet", index)] + [("key", count + 1 + index)] * has_keys:
            yield from name_faults(browser, page, name)
            words = [box.name for box in browser.boxes("text", page)]
            if "Week 53" not in words or (letters in words) != (kind == "key"):
                yield f"{name}'s {kind} says {words}"
            if index < 5 or index == count - 1:
                samples[f"{kind} -s {seed} -l {level}" + tagging * (kind == "sheet")] = page

    # Pages share the document's ids and styles, so one could change how another is drawn.
    photographs = {command: browser.photograph(page) for command, page in samples.items()}
    for command, in_document in photographs.items():
        teddy(f"{command} -o alone.svg")
        browser.open("alone.svg")
        if browser.photograph() != in_document:
            yield f"the document doesn't draw what `{command}` does"


def main():
    signal.alarm(300)
    faults = []
    pages = make_pages()
    with Browser() as browser:
        for page in pages:
            browser.open(page)
            faults += [f"{page}: {fault}" for fault in printing_faults(browser)]
            if "The Mended Bear" in page.read_text("utf-8"):
                faults += [f"{page}: {fault}" for fault in lettering_faults(browser)]

        browser.open("tagged.svg")
        faults += tag_faults(browser, "ABCDEFGHIJKLMNO")

        full_class = NAMES + [f"Child {number}" for number in range(len(NAMES), 40)]
        faults += class_faults(browser, full_class, has_keys=True)
        faults += class_faults(browser, ["Ana"], has_keys=False)
        faults += class_faults(browser, ["Ana", "Ben"], has_keys=True, has_tags=True)
    sys.exit("\n".join(faults) or 0)


main()
