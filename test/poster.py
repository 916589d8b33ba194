#!/usr/bin/env python3
# Opens the posters of the built program, $PROGRAM, in Chromium. It starts in an empty folder.
import base64, fcntl, itertools, json, os, re, shutil, signal, subprocess, sys
from pathlib import Path


class Browser:
    """One tab, driven by the DevTools protocol, which Chromium reads on fd 3 and writes on fd 4."""

    def __init__(self):
        (its_input, self.commands), (self.replies, its_output) = os.pipe(), os.pipe()

        def connect():
            copies = [fcntl.fcntl(fd, fcntl.F_DUPFD_CLOEXEC, 5) for fd in (its_input, its_output)]
            os.dup2(copies[0], 3)
            os.dup2(copies[1], 4)

        flags = ["--headless", "--remote-debugging-pipe", "--user-data-dir=profile"]
        if os.getuid() == 0:
            flags.append("--no-sandbox")  # Chromium has no sandbox for root.
        self.process = subprocess.Popen(["chromium", *flags], preexec_fn=connect, close_fds=False)
        os.close(its_input)
        os.close(its_output)
        self.ids, self.unread, self.session = itertools.count(), b"", {}
        tab = self.call("Target.createTarget", url="about:blank")
        self.session = self.call("Target.attachToTarget", **tab, flatten=True)

    def call(self, method, **params):
        command = {"id": next(self.ids), "method": method, "params": params, **self.session}
        os.write(self.commands, json.dumps(command).encode() + b"\0")
        while True:
            while b"\0" not in self.unread:
                self.unread += os.read(self.replies, 1 << 20) or sys.exit("Chromium stopped")
            message, self.unread = self.unread.split(b"\0", 1)
            reply = json.loads(message)
            if reply.get("id") == command["id"]:
                assert "result" in reply, reply
                return reply["result"]

    def evaluate(self, script):
        reply = self.call("Runtime.evaluate", expression=script, awaitPromise=True, returnByValue=True)
        return reply["result"].get("value")

    def open(self, path):
        self.call("Page.navigate", url=Path(path).resolve().as_uri())
        self.evaluate("document.readyState == 'complete' || new Promise(done => onload = () => done())")

    def close(self):
        os.close(self.commands)
        try:
            self.process.wait(30)
        finally:
            self.process.kill()


# Scrolls as far as it can toward a corner, and finds the poster's background in the window.
MEASURE = """
    scrollTo(%d, %d);
    [document.querySelector('rect').getBoundingClientRect().toJSON(), visualViewport.width]
"""


def poster_of(ages):
    story = Path(__file__).parent.parent / "story.csv"
    subprocess.run(
        [os.environ["PROGRAM"], "--story", story, "--out", "out", "--size", "5", "--width", "16",
         "--ages", ",".join(map(str, ages))],
        stdout=subprocess.DEVNULL, check=True)
    return "out/display.svg"


def check_windows(browser, ages):
    browser.open(poster_of(ages))
    for width, height in [(1920, 1080), (3840, 2160), (1080, 1920), (391, 844)]:
        browser.call("Emulation.setDeviceMetricsOverride",
                     width=width, height=height, deviceScaleFactor=1, mobile=False)
        first, room = browser.evaluate(MEASURE % (0, 0))
        last, _ = browser.evaluate(MEASURE % (1e9, 1e9))
        case = f"{len(ages)} ages at {width} by {height}: {first}, and scrolled, {last}"
        assert abs(first["left"]) < 1 and abs(first["width"] - room) < 1, f"wrong width, {case}"
        assert last["left"] == first["left"], f"scrolls sideways, {case}"
        assert abs(first["top"]) < 1 and last["bottom"] < height + 1, f"cut off, {case}"


def check_printing(browser, ages):
    browser.open(poster_of(ages))
    for is_landscape in (False, True):
        pdf = base64.b64decode(browser.call("Page.printToPDF", landscape=is_landscape)["data"])
        assert len(re.findall(rb"/Type /Page\b", pdf)) == 1, f"{len(ages)} ages need several pages"


if not shutil.which("chromium"):
    Path(os.environ["SKIP_FILE"]).write_text("Chromium isn't installed")
    sys.exit()

signal.signal(signal.SIGALRM, lambda *_: sys.exit("Chromium took too long"))
signal.alarm(300)
browser = Browser()
try:
    for ages in [[0], [300], [40, 90, 300], [120, 175, 260, 300], range(301)]:
        check_windows(browser, ages)
    check_printing(browser, range(0, 321, 40))
finally:
    browser.close()
