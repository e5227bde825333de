#!/usr/bin/env python3
"""Looks at the built page in forced colors, as Windows' contrast themes draw it.

A page test can't turn those on, so this drives Chromium itself.
"""
import functools
import http.server
import json
import os
import shutil
import signal
import subprocess
import sys
import tempfile
import threading

# What the checks need inside the page. A picture becomes a list of its pixels' luminances.
HELPERS = """
var all = selector => [...document.querySelectorAll(selector)];
var named = name => all('button, input').find(
  control => (control.ariaLabel ?? control.textContent).trim().startsWith(name));
var choices = within => all(`${within} :is([type=radio], [aria-pressed], [aria-selected])`);
var isOn = control => control.checked || (control.ariaPressed ?? control.ariaSelected) == 'true';
var drawn = () => new Promise(done => requestAnimationFrame(() => requestAnimationFrame(done)));
var boxOf = (element, margin) => {
  element.scrollIntoView({ block: 'center' });
  const { x, y, width, height } = element.getBoundingClientRect();
  return { x: x + scrollX - margin, y: y + scrollY - margin, scale: 1,
    width: width + 2 * margin, height: height + 2 * margin };
};
var luminances = async png => {
  const image = await createImageBitmap(new Blob([Uint8Array.from(atob(png), c => c.charCodeAt())]));
  const canvas = new OffscreenCanvas(image.width, image.height).getContext('2d');
  canvas.drawImage(image, 0, 0);
  const bytes = canvas.getImageData(0, 0, image.width, image.height).data;
  const light = at => (bytes[at] / 255) ** 2.2;
  return Array.from({ length: bytes.length / 4 },
    (_, i) => 0.2126 * light(4 * i) + 0.7152 * light(4 * i + 1) + 0.0722 * light(4 * i + 2));
};
var still = new CSSStyleSheet();
still.replaceSync('*, ::before, ::after { transition: none !important }');
document.adoptedStyleSheets = [still];
"""


class Tab:
    """A tab in a new Chromium, which takes commands on descriptor 3 and answers on 4."""

    def __init__(self, chromium, profile):
        self.process = subprocess.Popen(
            ["sh", "-c", 'exec "$@" 3<&0 4>&1 </dev/null >/dev/null 2>&1', "sh", chromium,
             "--headless", "--no-sandbox", "--remote-debugging-pipe",
             "--disable-background-networking", f"--user-data-dir={profile}"],
            stdin=subprocess.PIPE, stdout=subprocess.PIPE)
        self.session, self.unread = {}, b""
        target = self.send("Target.createTarget", url="about:blank")
        self.session = self.send("Target.attachToTarget", flatten=True, **target)

    def send(self, method, **params):
        command = {"id": 1, "method": method, "params": params, **self.session}
        self.process.stdin.write(json.dumps(command).encode() + b"\0")
        self.process.stdin.flush()
        reply = self.wait_for(lambda message: "id" in message)
        assert "error" not in reply, reply
        return reply["result"]

    def wait_for(self, is_wanted):
        while True:
            while b"\0" not in self.unread:
                more = self.process.stdout.read1()
                assert more, "Chromium has gone"
                self.unread += more
            text, self.unread = self.unread.split(b"\0", 1)
            if is_wanted(message := json.loads(text)):
                return message

    def ask(self, code):
        reply = self.send("Runtime.evaluate", expression=code, awaitPromise=True, returnByValue=True)
        assert "exceptionDetails" not in reply, (code[:200], reply["exceptionDetails"])
        return reply["result"].get("value")

    def open(self, url, scheme):
        media = {"forced-colors": "active", "prefers-color-scheme": scheme,
                 "prefers-reduced-motion": "reduce"}
        self.send("Emulation.setEmulatedMedia",
                  features=[{"name": name, "value": value} for name, value in media.items()])
        self.send("Emulation.setDeviceMetricsOverride",
                  width=1280, height=900, deviceScaleFactor=1, mobile=False)
        self.send("Page.enable")
        self.send("Page.navigate", url=url)
        self.wait_for(lambda message: message.get("method") == "Page.loadEventFired")
        self.ask(HELPERS)
        while not self.ask("drawn().then(() => all('.lever').length)"):
            pass

    def press(self, *names):
        for name in names:
            self.ask(f"named({json.dumps(name)}).click(); drawn()")

    def picture(self, element, margin=0):
        clip = self.ask(f"boxOf({element}, {margin})")
        return self.ask(f"luminances('{self.send('Page.captureScreenshot', clip=clip)['data']}')")

    def close(self):
        self.process.stdin.close()
        try:
            self.process.wait(10)
        except subprocess.TimeoutExpired:
            self.process.kill()


def stands_out(one, other):
    """Whether two luminances have the 3 to 1 contrast that WCAG asks of a control's state."""
    return max(one, other) + 0.05 >= 3 * (min(one, other) + 0.05)


def marked_gears(tab):
    """The lever positions that are drawn filled in, against the corner of their own picture."""
    marked = ""
    for index, label in enumerate(tab.ask("all('.gates span').map(span => span.textContent)")):
        pixels = tab.picture(f"all('.gates span')[{index}]")
        if sum(stands_out(pixel, pixels[0]) for pixel in pixels) > len(pixels) / 2:
            marked += label
    return marked


def check_levers(tab, gears):
    for gear in gears:
        tab.press(f"Front lever {gear[0]}", f"Rear lever {gear[1]}")
        if (marked := marked_gears(tab)) != gear:
            yield f"at {gear}, the levers mark '{marked}'"


def check_choices(tab, within):
    """Whatever can be chosen has to look plainly different once it is."""
    count = tab.ask(f"choices('{within}').length")
    assert count > 1, f"there's nothing to choose in {within}"
    for index in range(count):
        control = f"choices('{within}')[{index}]"
        if tab.ask(f"isOn({control})"):
            continue
        name = tab.ask(f"{control}.ariaLabel ?? {control}.textContent")

        # A radio button is invisible, and its label stands for it.
        face = f"({control}.labels?.[0]?.querySelector('span') ?? {control})"
        before = tab.picture(face, margin=5)
        tab.ask(f"{control}.click(); drawn()")
        changed = sum(map(stands_out, before, tab.picture(face, margin=5)))
        if changed < 100:
            yield f"choosing '{name}' plainly changes only {changed} pixels"


def faults(tab):
    yield from check_levers(tab, ["2A", "1B"])
    tab.press("Front lever 1", "Rear lever A", "1/12", "Turn the crank", "Open it")
    for part in [".case", ".board"]:
        yield from check_choices(tab, part)
    tab.press("Lane 1 driver")
    for part in [".entries", ".tray"]:
        yield from check_choices(tab, part)
    tab.press("Grand Tour")
    yield from check_levers(tab, ["1A", "2B", "3C"])
    yield from check_choices(tab, ".board")
    tab.press("Give up", "Force it open")
    yield from check_levers(tab, ["1A", "2B", "3C"])
    yield from check_choices(tab, ".opened")


class Site(http.server.SimpleHTTPRequestHandler):
    def log_message(self, *_):
        pass


def main():
    names = [os.environ.get("CHROME_PATH", ""), "chromium", "chromium-browser", "google-chrome"]
    chromium = next(filter(None, map(shutil.which, names)), None)
    if not chromium:
        with open(os.environ["SKIP_FILE"], "w") as reason:
            reason.write("there's no Chromium")
        return

    signal.signal(signal.SIGALRM, lambda *_: sys.exit("it took over five minutes"))
    signal.alarm(300)
    site = functools.partial(Site, directory=os.environ["SITE"])
    server = http.server.ThreadingHTTPServer(("127.0.0.1", 0), site)
    threading.Thread(target=server.serve_forever, daemon=True).start()
    found = []
    for scheme in ["light", "dark"]:
        with tempfile.TemporaryDirectory(ignore_cleanup_errors=True) as profile:
            tab = Tab(chromium, profile)
            try:
                tab.open(f"http://127.0.0.1:{server.server_port}/", scheme)
                found += [f"{scheme}: {fault}" for fault in faults(tab)]
            finally:
                tab.close()
    sys.exit("\n".join(found) or None)


if __name__ == "__main__":
    main()
