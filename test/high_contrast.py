#!/usr/bin/env python3
"""Looks at the built page's pixels with forced colors, which a test's tab can't turn on."""
import functools
import http.server
import json
import os
import shutil
import subprocess
import tempfile
import threading
import time

# The test makes the frames, so the game's clock moves only when it's told to.
HELPERS = """
let now = 0, waiting = [];
window.requestAnimationFrame = callback => waiting.push(callback);
window.play = async frames => {
  for (let frame = 0; frame < frames; frame++) {
    now += 100;
    for (const callback of waiting.splice(0)) callback(now);
    await new Promise(done => setTimeout(done));
  }
};
window.brightness = async png => {
  const image = await createImageBitmap(new Blob([Uint8Array.from(atob(png), it => it.charCodeAt())]));
  const context = new OffscreenCanvas(image.width, image.height).getContext("2d");
  context.drawImage(image, 0, 0);
  return Array.from({ length: image.height }, (_, y) => {
    const row = context.getImageData(0, y, image.width, 1).data;
    return Array.from({ length: image.width }, (_, x) => (2 * row[4 * x] + 7 * row[4 * x + 1] + row[4 * x + 2]) / 10);
  });
};
"""

# Two pixels are easy to tell apart if their brightness differs by this much, out of 255.
CONTRAST = 100

SOUND = "[aria-label=Sound]"


class Tab:
    """A tab of Chromium, which takes commands on descriptor 3 and answers on 4."""

    def __init__(self, profile):
        chromium = os.environ.get("CHROME") or os.environ.get("CHROME_PATH") or shutil.which("chromium")
        assert chromium, "Put chromium on the PATH, or set CHROME_PATH."
        self.browser = subprocess.Popen(
            ["sh", "-c", 'exec "$@" 3<&0 4>&1 >/dev/null 2>&1', "sh", chromium, "--headless",
             "--no-sandbox", "--remote-debugging-pipe", f"--user-data-dir={profile}"],
            stdin=subprocess.PIPE, stdout=subprocess.PIPE)
        self.sent, self.unread, self.session = 0, b"", {}
        target = self.send("Target.createTarget", url="about:blank")
        self.session = self.send("Target.attachToTarget", flatten=True, **target)
        self.send("Page.enable")
        self.send("Page.addScriptToEvaluateOnNewDocument", source=HELPERS)
        self.send("Emulation.setDeviceMetricsOverride", width=1280, height=800, deviceScaleFactor=1, mobile=False)

    def send(self, method, **params):
        self.sent += 1
        command = {"id": self.sent, "method": method, "params": params, **self.session}
        self.browser.stdin.write(json.dumps(command).encode() + b"\0")
        self.browser.stdin.flush()
        while True:
            while b"\0" not in self.unread:
                more = self.browser.stdout.read1()
                assert more, "Chromium has stopped."
                self.unread += more
            message, self.unread = self.unread.split(b"\0", 1)
            reply = json.loads(message)
            if reply.get("id") == self.sent:
                assert "result" in reply, reply
                return reply["result"]

    def run(self, code):
        reply = self.send("Runtime.evaluate", expression=code, awaitPromise=True, returnByValue=True)
        assert "exceptionDetails" not in reply, reply
        return reply["result"].get("value")

    def visit(self, address, theme):
        media = {"forced-colors": "active", "prefers-color-scheme": theme, "prefers-reduced-motion": "reduce"}
        self.send("Emulation.setEmulatedMedia", features=[{"name": k, "value": v} for k, v in media.items()])
        self.send("Page.navigate", url=address)
        for _ in range(600):
            if self.boxes("#play-monday"):
                return self.run("play(2)")
            time.sleep(0.1)
        raise AssertionError("The page didn't load.")

    def boxes(self, selector):
        return self.run(f"""[...document.querySelectorAll({json.dumps(selector)})].map(it => {{
          const {{ x, y, width, height }} = it.getBoundingClientRect();
          return {{ x, y, width, height }};
        }}).filter(box => box.width > 0)""")

    def click(self, selector):
        """Clicks an element, and moves the pointer away."""
        [box] = self.boxes(selector)
        middle = {"x": box["x"] + box["width"] / 2, "y": box["y"] + box["height"] / 2}
        for kind in ["mousePressed", "mouseReleased"]:
            self.send("Input.dispatchMouseEvent", type=kind, button="left", clickCount=1, **middle)
        self.send("Input.dispatchMouseEvent", type="mouseMoved", x=0, y=0)
        self.run("play(1)")

    def pixels(self, box, inset=0):
        """The brightness of what's on the screen in a box, row by row."""
        clip = {"x": box["x"] + inset, "y": box["y"] + inset, "scale": 1,
                "width": box["width"] - 2 * inset, "height": box["height"] - 2 * inset}
        return self.run(f"brightness('{self.send('Page.captureScreenshot', clip=clip)['data']}')")


def shows_something(rows):
    return max(map(max, rows)) - min(map(min, rows)) >= CONTRAST


def check_the_clock_card(tab):
    tab.click("#play-monday")
    tab.run("play(360)")
    assert tab.run("document.querySelector('[role=timer]').textContent") == "Monday 10:00"

    [button] = tab.boxes(SOUND)
    on = tab.pixels(button, inset=5)
    assert shows_something(on), "The Sound button can't be seen while the sound is on."
    tab.click(SOUND)
    off = tab.pixels(button, inset=5)
    assert shows_something(off), "The Sound button can't be seen while the sound is off."
    assert off != on, "The Sound button looks the same on and off."
    tab.click(SOUND)

    rows = tab.pixels(tab.boxes("progress")[0])
    row = rows[len(rows) // 2]
    filled = sum(abs(it - row[len(row) // 2]) >= CONTRAST for it in row) / len(row)
    assert 0.18 < filled < 0.22, f"The day's bar is {filled:.0%} full, and not a fifth."


def unseen(tab, screen, selectors):
    """Those of a screen's parts that are blank within their borders."""
    blank = []
    for selector in selectors:
        boxes = tab.boxes(selector)
        assert boxes, f"{screen} has no {selector}."
        for box in boxes:
            # A garment's weight lies over the foot of its picture, and would be seen in its place.
            part = {**box, "height": box["height"] / 2} if selector.endswith(".picture") else box
            if not shows_something(tab.pixels(part, inset=min(part["width"], part["height"]) // 6)):
                blank.append(f"{screen}: {selector} at {box['x']:.0f}, {box['y']:.0f}")
    return blank


def check_every_screen(tab):
    blank = unseen(tab, "The morning", ["button"])
    tab.click("#play-wednesday")
    tab.click("#garment-0")
    tab.run("play(150)")
    blank += unseen(tab, "The day", ["button:enabled", "progress", ".mark", ".too-heavy .picture", ".pin-bag svg"])
    tab.click("[aria-label='Pause and help']")
    blank += unseen(tab, "The pause", ["dialog button"])
    tab.click("dialog .primary")
    tab.run("play(1700)")
    blank += unseen(tab, "The evening", [".evening button", ".stars"])
    assert not blank, f"These can't be seen: {blank}"


class Site(http.server.SimpleHTTPRequestHandler):
    def log_message(self, *_):
        pass


def main():
    site = functools.partial(Site, directory=os.environ["SITE"])
    server = http.server.ThreadingHTTPServer(("127.0.0.1", 0), site)
    threading.Thread(target=server.serve_forever, daemon=True).start()
    for theme in ["light", "dark"]:
        for check in [check_every_screen, check_the_clock_card]:
            print(f"{check.__name__}, in the {theme} theme", flush=True)
            with tempfile.TemporaryDirectory(ignore_cleanup_errors=True) as profile:
                tab = Tab(profile)
                try:
                    tab.visit(f"http://127.0.0.1:{server.server_port}/", theme)
                    check(tab)
                finally:
                    tab.browser.terminate()
                    tab.browser.wait()


main()
