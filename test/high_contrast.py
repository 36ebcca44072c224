#!/usr/bin/env python3
"""Looks at the built page in high-contrast themes, which a page test has no way to set."""
import colorsys
import contextlib
import functools
import http.server
import json
import os
import shutil
import subprocess
import sys
import tempfile
import threading
import time

HINT = "Touch the milk with soap, and watch the colors run."
REMARK = "Clean milk pulls harder than soapy milk, so off it goes!"
HUES = {"red": 348, "yellow": 46, "green": 139, "blue": 209, "purple": 270}
SOAP_HUES = {"surface": 159, "below": 203, "bound": 39}

# This runs before the page does. A software GPU is slow, so frames are held while we look.
HELPERS = """
const nextFrame = requestAnimationFrame, held = [];
let isPaused = false, picture;
window.requestAnimationFrame = draw => isPaused ? held.push(draw) : nextFrame(draw);
function pause() { isPaused = true }
function play() { isPaused = false; held.splice(0).forEach(draw => nextFrame(draw)) }
const all = selector => [...document.querySelectorAll(selector)];
function boxOf(thing, sides = 0, ends = 0) {
  const box = thing.getBoundingClientRect();
  return [box.x - sides, box.y - ends, box.width + 2 * sides, box.height + 2 * ends];
}
// Every run of words and every shape, apart from those that are meant to be faint.
function sights() {
  const isShape = part => part.matches("svg") || !part.textContent && !part.firstElementChild;
  return all(":is(section, #stage, dialog) *:not(svg *, .room, .dish, :disabled, :disabled *)")
    .filter(part => part.checkVisibility() && (!all("dialog").length || part.closest("dialog")))
    .flatMap(part => {
      if (isShape(part)) return [[part.cloneNode().outerHTML.slice(0, 60), boxOf(part, 2, 2), 3]];
      return [...part.childNodes].filter(node => node.nodeName == "#text").map(words => {
        const range = new Range();
        range.selectNode(words);
        return [words.data, boxOf(range, 0, -3), 4.5];
      });
    });
}
async function keep(png) {
  const bytes = Uint8Array.from(atob(png), letter => letter.charCodeAt(0));
  const bitmap = await createImageBitmap(new Blob([bytes]));
  picture = new OffscreenCanvas(bitmap.width, bitmap.height).getContext("2d");
  picture.drawImage(bitmap, 0, 0);
}
"""


class Tab:
    """A tab of Chromium's, which is driven by the DevTools protocol."""

    def __init__(self, browser):
        self.browser, self.unread, self.count, self.session = browser, b"", 0, {}
        target = self.call("Target.createTarget", url="about:blank")
        self.session = self.call("Target.attachToTarget", flatten=True, **target)

    def call(self, method, **params):
        self.count += 1
        request = {"id": self.count, "method": method, "params": params, **self.session}
        self.browser.stdin.write(json.dumps(request).encode() + b"\0")
        self.browser.stdin.flush()
        while True:
            while b"\0" not in self.unread:
                self.unread += self.browser.stdout.read1() or sys.exit("Chromium has stopped")
            message, self.unread = self.unread.split(b"\0", 1)
            reply = json.loads(message)
            if reply.get("id") == self.count:
                assert "result" in reply and "exceptionDetails" not in reply["result"], reply
                return reply["result"]

    def run(self, code):
        answer = self.call("Runtime.evaluate", expression=code, returnByValue=True, awaitPromise=True)
        return answer["result"].get("value")

    def wait_until(self, condition):
        deadline = time.monotonic() + 240
        while not self.run(condition):
            assert time.monotonic() < deadline, f"this never came true: {condition}"
            time.sleep(0.1)

    def press(self, *keys):
        for key in keys:
            for change in ["keyDown", "keyUp"]:
                self.call("Input.dispatchKeyEvent", type=change, key=key)

    def set_theme(self, theme):
        features = {"forced-colors": "active", "prefers-color-scheme": theme} if theme else {}
        listed = [{"name": name, "value": value} for name, value in features.items()]
        self.call("Emulation.setEmulatedMedia", features=listed)

    def look(self):
        self.run("document.getAnimations().forEach(animation => animation.finish())")
        self.run(f"keep('{self.call('Page.captureScreenshot')['data']}')")

    def boxes(self, selector):
        return self.run(f"all({json.dumps(selector)}).map(part => boxOf(part))")

    def pixels(self, box):
        """What was in the box at the last look."""
        flat = self.run(f"[...picture.getImageData(...{box}.map(Math.round)).data]")
        return list(zip(flat[0::4], flat[1::4], flat[2::4]))


@contextlib.contextmanager
def open_page(chromium):
    class Files(http.server.SimpleHTTPRequestHandler):
        def log_message(self, *_):
            pass

    files = functools.partial(Files, directory=os.environ["SITE"])
    server = http.server.ThreadingHTTPServer(("127.0.0.1", 0), files)
    threading.Thread(target=server.serve_forever, daemon=True).start()
    with tempfile.TemporaryDirectory(ignore_cleanup_errors=True) as profile:
        flags = [
            "--headless", "--remote-debugging-pipe", f"--user-data-dir={profile}",
            "--enable-unsafe-webgpu", "--use-webgpu-adapter=swiftshader", "--use-angle=swiftshader",
            "--enable-features=Vulkan", "--use-vulkan=swiftshader",
        ]
        if os.geteuid() == 0:
            flags.append("--no-sandbox")  # Root can't have one.

        # Chromium takes its orders on descriptor 3, and answers on 4.
        command = ["sh", "-c", 'exec "$@" 3<&0 4>&1 >/dev/null 2>&1', "sh", chromium, *flags]
        with subprocess.Popen(command, stdin=subprocess.PIPE, stdout=subprocess.PIPE) as browser:
            try:
                tab = Tab(browser)
                tab.call("Page.enable")
                tab.call("Page.addScriptToEvaluateOnNewDocument", source=HELPERS)
                tab.call(
                    "Emulation.setDeviceMetricsOverride",
                    width=1280, height=720, deviceScaleFactor=1, mobile=False,
                )
                tab.call("Page.navigate", url=f"http://127.0.0.1:{server.server_port}/")
                tab.wait_until("document.querySelector('canvas')?.width == 1280")
                yield tab
            finally:
                browser.terminate()


@functools.cache
def brightness(pixel):
    r, g, b = [c / 3295 if c <= 10 else ((c / 255 + 0.055) / 1.055) ** 2.4 for c in pixel]
    return 0.2126 * r + 0.7152 * g + 0.0722 * b + 0.05


def contrast(pixels):
    """WCAG's ratio of the lightest to the darkest. Words need 4.5, and shapes need 3."""
    return max(map(brightness, pixels)) / min(map(brightness, pixels))


def has_hue(pixels, degrees):
    shades = [colorsys.rgb_to_hsv(*pixel) for pixel in pixels]
    matches = [hue for hue, depth, _ in shades if depth > 0.5 and abs(hue * 360 - degrees) < 8]
    return len(matches) > len(pixels) / 6


def faults_in_cards(tab):
    for words, box in tab.run("all('.hint p').map(hint => [hint.textContent, boxOf(hint)])"):
        assert words in [HINT, REMARK], words
        if contrast(tab.pixels(box)) < 4.5:
            yield f'"{words}" can\'t be read'
    for name, hue in HUES.items():
        if not has_hue(tab.pixels(tab.boxes(f".coloring-{name} svg")[0]), hue):
            yield f"the {name} button isn't {name}"
    for name, hue in SOAP_HUES.items():
        for box in tab.boxes(f".gauge .{name}"):
            if box[2] >= 4 and not has_hue(tab.pixels(box), hue):
                yield f"a dot or a bar for .{name} has lost its color"
    for x, y, width, height in tab.boxes("progress"):
        fat, card = [tab.pixels([x + width / 4, y + down, 1, 1]) for down in [height / 2, height + 2]]
        if contrast(fat + card) < 3:
            yield "the fat's bar can't be seen"


def clarity(tab):
    """The contrast of each word and shape with what's around it, and how much it needs."""
    tab.look()
    return [
        (name, contrast(tab.pixels(box)) if box[2] >= 8 else 0, enough)
        for name, box, enough in tab.run("sights()")
    ]


def faded_sights(tab, usual):
    for (name, now, enough), (_, before, _) in zip(clarity(tab), usual, strict=True):
        if now < min(enough, 0.9 * before):
            yield f"{name} has faded"


def faults_in_marks(tab):
    marks = "all('[aria-pressed]').forEach((button, k) => button.ariaPressed = {}[k])"
    chosen = tab.run("all('[aria-pressed]').map(button => button.ariaPressed)")
    names = tab.run("all('[aria-pressed]').map(button => button.ariaLabel ?? button.textContent)")
    looks = []
    for state in ["false", "true"]:
        tab.run(marks.format([state] * len(chosen)))
        tab.look()
        looks.append([tab.pixels(box) for box in tab.boxes("[aria-pressed]")])
        yield from faults_in_cards(tab)
    tab.run(marks.format(chosen))
    for name, plain, marked in zip(names, *looks):
        if sum(contrast(pair) >= 3 for pair in zip(plain, marked)) < len(plain) / 5:
            yield f"it isn't plain when {name} is marked"


def faults_in_themes(tab, scene, checks):
    tab.set_theme(None)
    usual = clarity(tab)
    for theme in ["light", "dark"]:
        tab.set_theme(theme)
        for fault in [*faded_sights(tab, usual), *checks(tab)]:
            yield f"{scene}, {theme}: {fault}"


def faults(tab):
    for scene, key, dishes in [("cream", "c", 1), ("a pair", "v", 2)]:
        tab.run("play()")
        tab.press(key, "s", "m")
        tab.wait_until(f"all('[role=status]').filter(p => p.textContent == '{REMARK}').length == {dishes}")
        tab.run("pause()")
        tab.wait_until("held.length > 0")

        # Filling a dish would take minutes on a software GPU.
        tab.run("all('.count')[0].appendChild(document.createElement('mark')).append('Full after')")
        if dishes == 2:
            tab.press(*["ArrowLeft"] * 10)  # This puts the keyboard's ring over plain milk.
        yield from faults_in_themes(tab, scene, faults_in_marks)
    tab.press("?")
    yield from faults_in_themes(tab, "the help", lambda _: [])


def main():
    names = [os.environ.get("CHROME_PATH", "chromium"), "chromium-browser", "google-chrome"]
    chromium = next(filter(None, map(shutil.which, names)), None)
    if chromium is None:
        with open(os.environ["SKIP_FILE"], "w") as reason:
            reason.write("Chromium wasn't found")
        return
    with open_page(chromium) as tab:
        found = list(dict.fromkeys(faults(tab)))
    sys.exit("\n".join(found) or 0)


main()
