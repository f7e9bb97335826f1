#!/usr/bin/env python3
"""Measures every word on each kind of screen, at many window sizes and font sizes.

A page test can't set the browser's font size or measure a word, so this drives Chromium itself.
"""
import functools
import http.server
import json
import os
import shutil
import subprocess
import sys
import tempfile
import threading
import time

# A font size, a width and a height, in pixels. The buttons are pressed on the first.
DEVICES = [
    (24, 375, 667), (20, 320, 568), (16, 834, 1194), (16, 844, 390), (16, 915, 412),
    (24, 360, 640), (24, 844, 390), (16, 1280, 720),
]

# Widths from a phone's to past the page's widest, so that they fall on each side of every breakpoint.
DEVICES += [(16, width, 900) for width in range(320, 1150, 43)]
DEVICES += [(24, width, 900) for width in range(390, 1700, 97)]

# Scrolls to a control and clicks it. Returns whether that opened a screen somewhere below its top.
CLICK = """async control => {
  const heading = document.querySelector("h1");
  control.scrollIntoView({ block: "nearest" });
  control.click();
  await new Promise(requestAnimationFrame);
  return !heading.isConnected && scrollY > 0;
}"""

# Returns a line for each thing that's wrong with the screen.
MEASURE = r"""(() => {
  scrollTo(0, 0);
  const faults = [], words = [], page = document.documentElement;
  const holds = (a, b) =>
    a.left <= b.left + 1 && a.top <= b.top + 1 && b.right <= a.right + 1 && b.bottom <= a.bottom + 1;
  const overlap = (a, b) =>
    a.left + 1 < b.right && b.left + 1 < a.right && a.top + 1 < b.bottom && b.top + 1 < a.bottom;
  const isBox = style => style.overflowX != "visible" || style.borderLeftWidth != "0px"
    || style.backgroundColor != "rgba(0, 0, 0, 0)";

  if (page.scrollWidth > page.clientWidth) faults.push("the page scrolls sideways");
  for (const button of document.querySelectorAll(".bar > a, .bar > button")) {
    if (!holds(new DOMRect(0, 0, page.clientWidth, innerHeight), button.getBoundingClientRect())) {
      faults.push(`${button.textContent} is out of the window`);
    }
  }

  // A dialog lies over the page, so it's measured alone.
  const root = document.querySelector("dialog[open]") ?? document.body;
  const texts = document.createTreeWalker(root, NodeFilter.SHOW_TEXT);
  for (let node; node = texts.nextNode();) {
    if (!node.parentElement.checkVisibility()) continue;
    for (const { 0: word, index } of node.data.matchAll(/[^\s-]+/g)) {
      const range = new Range();
      range.setStart(node, index);
      range.setEnd(node, index + word.length);
      if (range.getClientRects().length > 1) { faults.push(`"${word}" is broken`); continue; }

      // A font's box has room above and below its letters.
      const { x, y, width, height } = range.getBoundingClientRect();
      const box = new DOMRect(x, y + height * 0.15, width, height * 0.7);
      words.push({ word, box });
      for (let outer = node.parentElement; outer != root.parentElement; outer = outer.parentElement) {
        if (isBox(getComputedStyle(outer)) && !holds(outer.getBoundingClientRect(), box)) {
          faults.push(`"${word}" is outside its ${outer.classList[0] ?? outer.localName}`);
          break;
        }
      }
    }
  }

  const shapes = [...root.querySelectorAll("svg, progress, input, .say-again")]
    .filter(it => it.checkVisibility()).map(it => it.getBoundingClientRect());
  words.forEach(({ word, box }, i) => {
    const other = words.slice(0, i).find(it => overlap(it.box, box));
    if (other) faults.push(`"${word}" covers "${other.word}"`);
    if (shapes.some(it => overlap(it, box))) faults.push(`"${word}" is under a drawing or a control`);
  });
  return faults;
})()"""


class Page:
    """A tab, which is driven by the DevTools protocol on Chromium's descriptors 3 and 4."""

    def __init__(self, chromium, profile):
        self.browser = subprocess.Popen(
            ["sh", "-c", 'exec "$@" 3<&0 4>&1 >&2', "sh", chromium, "--headless", "--no-sandbox",
             "--hide-scrollbars", "--mute-audio", "--disable-background-networking",
             "--remote-debugging-pipe", f"--user-data-dir={profile}"],
            stdin=subprocess.PIPE, stdout=subprocess.PIPE, stderr=subprocess.DEVNULL)
        self.session, self.unread, self.faults = {}, b"", {}
        target = self.call("Target.createTarget", url="about:blank")
        self.session = self.call("Target.attachToTarget", flatten=True, **target)

    def call(self, method, **params):
        message = {"id": 1, "method": method, "params": params, **self.session}
        self.browser.stdin.write(json.dumps(message).encode() + b"\0")
        self.browser.stdin.flush()
        while True:
            while b"\0" not in self.unread:
                self.unread += self.browser.stdout.read1() or sys.exit("Chromium has stopped")
            text, self.unread = self.unread.split(b"\0", 1)
            reply = json.loads(text)
            if "id" in reply:
                return reply["result"] if "result" in reply else sys.exit(f"{method}: {reply}")

    def evaluate(self, code):
        reply = self.call("Runtime.evaluate", expression=code, awaitPromise=True, returnByValue=True)
        return sys.exit(str(reply)) if "exceptionDetails" in reply else reply["result"].get("value")

    def wait_for(self, code):
        deadline = time.monotonic() + 30
        while not self.evaluate(f"!!({code})"):
            if time.monotonic() > deadline:
                sys.exit(f"gave up waiting for {code}")
            time.sleep(0.02)

    def click(self, *labels):
        for label in labels:
            control = f"""[...document.querySelectorAll("a, button:enabled, label, summary")].find(it =>
                [it.ariaLabel, (it.querySelector("h2") ?? it).textContent].includes({json.dumps(label)}))"""
            self.wait_for(control)
            if self.evaluate(f"({CLICK})({control})"):
                self.faults.setdefault(f"{label} opens a screen with Rest out of sight", DEVICES[:1])

    def use(self, font_size, width, height):
        self.call("Page.setFontSizes", fontSizes={"standard": font_size})
        self.call("Emulation.setDeviceMetricsOverride",
                  width=width, height=height, deviceScaleFactor=1, mobile=False)
        self.wait_for(f"""innerWidth == {width}
            && getComputedStyle(document.documentElement).fontSize == "{font_size}px" """)

    def measure(self, heading):
        self.wait_for(f"document.body.textContent.includes({json.dumps(heading)})")
        for device in DEVICES:
            self.use(*device)
            for fault in dict.fromkeys(self.evaluate(MEASURE)):
                self.faults.setdefault(f"{heading}: {fault}", []).append(device)
        self.use(*DEVICES[0])

    def answer(self, *labels):
        for label in labels:
            self.click(label, "Next")


def visit_each_screen(page):
    page.click("Read aloud", "For family and helpers")
    page.measure("A practice comes first")
    page.click("Shopping", "I am a helper")
    page.measure("Helper's name")
    page.click("Next", "Carrying bags: Needs help")
    page.measure("Manages alone")
    page.click("Home", "Check my request")
    page.measure("cannot check")
    page.click("Rest")
    page.measure("Take a rest")

    page.click("Carry on", "Calls")
    page.answer("I had the stroke")
    page.measure("Is this a bus?")
    page.answer("Yes", "No")
    page.measure("Which can you eat?")
    page.answer("Food", "Bus", "No", "No")

    # Answering the phone has the longest words, so it's taken through every style.
    page.measure("Do you want help answering the phone?")
    page.answer("Yes", "On my own", "On my own")
    page.measure("Answering the phone. Which do you want?")
    page.answer("On my own")
    page.click("with help")
    page.measure("I want to answer the phone with help.")
    page.click("Next")
    page.measure("Pick a box for answering the phone.")
    page.answer("Help, please")
    page.measure("How often do you want")
    page.answer("Every day")
    page.measure("Calls. Thank you.")
    page.click("Ask again about answering the phone")
    page.measure("Help answering the phone. What now?")
    page.answer("Answer again")
    page.measure("Who should answer the phone?")
    page.answer("Just me", "On my own")

    page.click("Home", "Shopping")
    page.answer("Yes", "Yes", "Yes", "With a helper")
    page.click("Skip", "Skip")
    page.measure("help with shopping?")
    page.answer("Not sure")
    page.measure("Shopping. Thank you.")
    page.click("Home")
    page.measure("What help do you want?")
    page.click("Check my request")
    for number in range(1, 9):
        page.measure(f"{number} of 8")
        page.click("Skip")

    page.measure("8 left to check.")
    page.click("See my request", "Show each reply")
    page.measure("Carrying bags. Which do you want?")
    page.click("Home", "For family and helpers", "Erase everything")
    page.measure("Erase them")
    page.click("Erase them")
    page.measure("Empty the form")


class QuietHandler(http.server.SimpleHTTPRequestHandler):
    def log_message(self, *_):
        pass


def main():
    names = [os.environ.get("CHROME"), os.environ.get("CHROME_PATH"), "chromium", "google-chrome"]
    chromium = next(filter(None, (shutil.which(name) for name in names if name)), None)
    if not chromium:
        sys.exit("Chromium isn't on PATH, and CHROME_PATH doesn't name it")

    handler = functools.partial(QuietHandler, directory=os.environ["SITE"])
    server = http.server.ThreadingHTTPServer(("127.0.0.1", 0), handler)
    threading.Thread(target=server.serve_forever, daemon=True).start()
    with tempfile.TemporaryDirectory(ignore_cleanup_errors=True) as profile:
        page = Page(chromium, profile)
        try:
            page.call("Page.navigate", url=f"http://127.0.0.1:{server.server_port}/")
            visit_each_screen(page)
        finally:
            page.browser.terminate()
            page.browser.wait()

    for fault, devices in page.faults.items():
        print(f"{fault}, at {'; '.join('%d px, %d by %d' % it for it in devices)}")
    sys.exit(1 if page.faults else 0)


if __name__ == "__main__":
    main()
