#!/usr/bin/env python3
"""Presses that a page test can't make: a pen's, and a double click whose mouse slips."""
import functools, http.server, json, os, shutil, signal, subprocess, tempfile, threading


class Site(http.server.SimpleHTTPRequestHandler):
    def log_message(self, *_):
        pass


class Tab:
    """A tab in Chromium, which takes commands on descriptor 3 and answers on 4."""

    def __init__(self, profile):
        program = os.environ.get("CHROME_PATH") or shutil.which("chromium") or "google-chrome"
        flags = ["--headless", "--remote-debugging-pipe", "--window-size=1280,900", "--mute-audio"]
        if os.geteuid() == 0:
            flags.append("--no-sandbox")  # Chromium won't start as root with one.
        self.browser = subprocess.Popen(
            ["sh", "-c", 'exec "$@" 3<&0 4>&1 >/dev/null 2>&1', "sh", program, *flags,
             f"--user-data-dir={profile}"],
            stdin=subprocess.PIPE, stdout=subprocess.PIPE)
        self.session = {}
        target = self.send("Target.createTarget", url="about:blank")
        self.session = self.send("Target.attachToTarget", flatten=True, **target)
        self.send("Page.enable")

    def wait_for(self, key, value):
        while True:
            text = b"".join(iter(lambda: self.browser.stdout.read(1) or exit("no browser"), b"\0"))
            if (message := json.loads(text)).get(key) == value:
                return message

    def post(self, method, **params):
        message = {"id": 1, "method": method, "params": params, **self.session}
        self.browser.stdin.write(json.dumps(message).encode() + b"\0")
        self.browser.stdin.flush()

    def send(self, method, **params):
        self.post(method, **params)
        return self.wait_for("id", 1)["result"]

    def ask(self, code):
        """Answers once the page has drawn what came before."""
        drawn = "new Promise(go => requestAnimationFrame(() => requestAnimationFrame(go)))"
        answer = self.send("Runtime.evaluate", expression=f"{drawn}.then(() => {code})",
                           awaitPromise=True, returnByValue=True)
        assert "exceptionDetails" not in answer, answer
        return answer["result"].get("value")

    def start_afresh(self, url):
        self.send("Storage.clearDataForOrigin", origin=url, storageTypes="all")
        self.send("Page.navigate", url=url)
        while not self.ask("!!document.querySelector('.held')"):
            pass

    def reload(self):
        self.post("Page.reload")
        self.wait_for("method", "Page.loadEventFired")
        while not self.ask("!!document.querySelector('.tile')"):
            pass

    def middle_of(self, selector):
        box = self.ask(f"document.querySelector('{selector}').getBoundingClientRect().toJSON()")
        return box["x"] + box["width"] / 2, box["y"] + box["height"] / 2

    def pixel_of(self, x, y):
        return self.ask(f"""(at => [at.x, at.y])(new DOMPoint({x}, {y})
            .matrixTransform(document.querySelector('#board > svg').getScreenCTM()))""")

    def pointer(self, event, x, y, **params):
        self.send("Input.dispatchMouseEvent", type=event, x=x, y=y, **params)
        self.ask("0")

    def press(self, x, y, kind="mouse", count=1, slip=0):
        how = {"pointerType": kind, "button": "left", "clickCount": count}
        self.pointer("mousePressed", x, y, buttons=1, **how)
        if slip:
            self.pointer("mouseMoved", x + slip, y, buttons=1, **how)
        self.pointer("mouseReleased", x + slip, y, **how)

    def choices_made(self):
        return self.ask("document.querySelectorAll('.choice').length")

    def remark(self):
        return self.ask("[...document.querySelectorAll('.remark p')].map(it => it.textContent)")


def a_pen_that_cannot_hover_aims_first_and_then_lays(tab):
    for spot in [(0, 6), (2, 0.5), (-2, 0.5)]:
        tab.press(*tab.pixel_of(*spot), kind="pen", slip=spot[0] / 2)
        assert tab.choices_made() == 0, f"a first tap at {spot} laid a tile"
    tab.press(*tab.pixel_of(-2, 0.5), kind="pen", count=2)
    assert tab.choices_made() == 1


def a_pen_that_hovers_lays_at_one_tap(tab):
    tab.pointer("mouseMoved", *tab.pixel_of(2, 0.5), pointerType="pen")
    tab.press(*tab.pixel_of(2, 0.5), kind="pen")
    assert tab.choices_made() == 1


def a_pen_asks_why_after_a_loss(tab):
    choices = [{"shape": shape, "center": dict(zip("abcd", center)), "heading": heading}
               for shape, center, heading in [
                   ("kite", (1, 1, 0, -1), 4), ("dart", (-1, 0, -1, 1), 0),
                   ("kite", (4, -1, 3, -3), 2), ("kite", (-1, -2, -2, -3), 5)]]
    tab.ask(f"localStorage.setItem('progress', '{json.dumps({'choices': {'gate': choices}})}')")
    tab.reload()
    tab.press(*tab.middle_of(".choice + .choice"), kind="pen")
    assert tab.remark()[:2] == ["Out of choices", "This dart was your choice 2"], tab.remark()
    tab.pointer("mouseMoved", *tab.middle_of(".choice"), pointerType="pen")
    assert tab.remark()[:2] == ["Out of choices", "This kite was your choice 1"], tab.remark()
    assert tab.choices_made() == 4


def a_double_click_on_a_plan_lays_nothing_even_if_it_slips(tab):
    tab.press(*tab.middle_of(".current"))
    x, y = tab.middle_of(".plan:nth-child(6)")
    tab.pointer("mouseMoved", x, y)
    tab.press(x, y)
    tab.pointer("mouseMoved", x + 1, y)
    assert tab.ask("!!document.querySelector('.aiming')"), "the mouse isn't near the paving"
    tab.press(x + 1, y, count=2)
    assert tab.choices_made() == 0, "the second click laid a tile"
    tab.press(x + 1, y)
    assert tab.choices_made() == 1


signal.alarm(180)
server = http.server.ThreadingHTTPServer(
    ("127.0.0.1", 0), functools.partial(Site, directory=os.environ["SITE"]))
threading.Thread(target=server.serve_forever, daemon=True).start()
failures = 0
with tempfile.TemporaryDirectory(ignore_cleanup_errors=True) as profile:
    tab = Tab(profile)
    for test in [a_pen_that_cannot_hover_aims_first_and_then_lays,
                 a_pen_that_hovers_lays_at_one_tap,
                 a_pen_asks_why_after_a_loss,
                 a_double_click_on_a_plan_lays_nothing_even_if_it_slips]:
        tab.start_afresh(f"http://127.0.0.1:{server.server_port}")
        try:
            test(tab)
        except AssertionError as failure:
            print(f"failed: {test.__name__}: {failure}")
            failures += 1
    tab.session = {}
    tab.post("Browser.close")
    tab.browser.wait()
exit(1 if failures else 0)
