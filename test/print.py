#!/usr/bin/env python3
# Has Chromium print the example's sheets.html to PDF, on Letter and on A4, and measures each page.
import base64, json, os, re, shutil, signal, subprocess, sys, zlib
from pathlib import Path

PAPERS = {"Letter": (215.9, 279.4), "A4": (210, 297)}  # upright, in mm
SHEET = (255, 185)
MM_PER_POINT = 25.4 / 72


class Browser:
    """Speaks the DevTools protocol, since the command line can't choose the paper."""

    def __init__(self):
        command = (
            "exec chromium --headless --no-sandbox --disable-background-networking"
            " --user-data-dir=profile --remote-debugging-pipe 3<&0 4>&1 >browser.log 2>&1"
        )
        self.process = subprocess.Popen(
            command, shell=True, stdin=subprocess.PIPE, stdout=subprocess.PIPE
        )
        self.unread, self.session = b"", {}
        tab = self.call("Target.createTarget", url="about:blank")
        self.session = self.call("Target.attachToTarget", **tab, flatten=True)

    def call(self, method, **params):
        request = {"id": 1, "method": method, "params": params, **self.session}
        self.process.stdin.write(json.dumps(request).encode() + b"\0")
        self.process.stdin.flush()
        while True:
            while b"\0" not in self.unread:
                self.unread += self.process.stdout.read1() or sys.exit("Chromium stopped")
            message, self.unread = self.unread.split(b"\0", 1)
            reply = json.loads(message)
            if "id" in reply:
                return reply["result"]

    def open(self, path):
        self.call("Page.navigate", url=path.resolve().as_uri())
        loaded = "new Promise(done => document.readyState == 'complete' ? done() : onload = done)"
        self.call("Runtime.evaluate", expression=loaded, awaitPromise=True)

    def print(self, width, height):
        pdf = self.call("Page.printToPDF", paperWidth=width / 25.4, paperHeight=height / 25.4)
        return base64.b64decode(pdf["data"])

    def close(self):
        self.process.stdin.close()
        self.process.wait()


def millimeters(points):
    return [float(number) * MM_PER_POINT for number in points.split()]


def check_page(drawing, paper):
    # A sheet begins with its white rectangle, which is placed by the page's matrix and its own.
    [before, _] = drawing.split(b"\n0 0 %d %d re\n" % SHEET)
    [page, sheet] = re.findall(rb"(.*) cm\n", before)
    page, sheet = millimeters(page), [float(number) for number in sheet.split()]
    for axis in (0, 1):
        unit = abs(page[3 * axis])
        start, length = unit * sheet[4 + axis], unit * sheet[3 * axis] * SHEET[axis]
        assert abs(length - SHEET[axis]) < 0.05, f"{length} mm isn't true to size"
        assert 9.5 < start < paper[axis] - length - 9.5, "it's too near the paper's edge"


def check_pdf(pdf, paper, sheet_count):
    sizes = re.findall(rb"/MediaBox \[0 0 (.*?)\]", pdf)
    contents = re.findall(rb"/Contents (\d+) 0 R", pdf)
    assert len(sizes) == len(contents) == sheet_count, f"{len(sizes)} pages for {sheet_count} sheets"
    for size, number in zip(sizes, contents):
        assert all(abs(a - b) < 0.5 for a, b in zip(millimeters(size), paper)), f"paper of {size}"
        start = re.search(rb"\n%s 0 obj\n.*?stream\n" % number, pdf, re.S).end()
        check_page(zlib.decompressobj().decompress(pdf[start:]), paper)


if not shutil.which("chromium"):
    Path(os.environ["SKIP_FILE"]).write_text("Chromium isn't installed")
    sys.exit()

signal.alarm(120)
Path("lone.txt").write_text(
    "[wall]\nunits = in\nsize = 120 x 96\ngap = 2\nweight limit = 15\n"
    "[frame </svg> & <Sea>]\nsize = 16 x 20\nweight = 5\ndrop = 2\n"
)

browser = Browser()
for job in (Path(__file__).parent / "../examples/living-room.txt", Path("lone.txt")):
    printed = subprocess.check_output([os.environ["PROGRAM"], job, job.stem, "--one-file"])
    sheet_count = int(re.search(rb"Saved the preview and (\d+) sheet", printed)[1])
    browser.open(Path(job.stem, "sheets.html"))
    for name, (width, height) in PAPERS.items():
        print(f"{job.name} on {name}")
        check_pdf(browser.print(width, height), (height, width), sheet_count)

browser.close()
