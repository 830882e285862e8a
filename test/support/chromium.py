"""What the scripts share: a tab in Chromium, and a way to run tests in it on the built site."""
import copy, functools, http.server, itertools, json, os, shutil, signal, subprocess, tempfile
import threading


class Site(http.server.SimpleHTTPRequestHandler):
    def log_message(self, *_):
        pass


class Tab:
    """A tab in Chromium, which takes commands on descriptor 3 and answers on 4."""

    def __init__(self, profile):
        program = os.environ.get("CHROME_PATH") or shutil.which("chromium") or "google-chrome"
        flags = ["--headless", "--remote-debugging-pipe", "--window-size=1280,900", "--mute-audio"]
        if os.geteuid() == 0:
            flags.append("--no-sandbox")  # Chromium won't start as root with one.
        self.browser = subprocess.Popen(
            ["sh", "-c", 'exec "$@" 3<&0 4>&1 >/dev/null 2>&1', "sh", program, *flags,
             f"--user-data-dir={profile}"],
            stdin=subprocess.PIPE, stdout=subprocess.PIPE)
        self.session, self.numbers = {}, itertools.count(1)
        target = self.send("Target.createTarget", url="about:blank")
        self.session = self.send("Target.attachToTarget", flatten=True, **target)
        self.send("Page.enable")

    def wait_for(self, key, value):
        while True:
            text = b"".join(iter(lambda: self.browser.stdout.read(1) or exit("no browser"), b"\0"))
            if (message := json.loads(text)).get(key) == value:
                return message

    def post(self, method, number=0, **params):
        message = {"id": number, "method": method, "params": params, **self.session}
        self.browser.stdin.write(json.dumps(message).encode() + b"\0")
        self.browser.stdin.flush()

    def send(self, method, **params):
        number = next(self.numbers)
        self.post(method, number, **params)
        return self.wait_for("id", number)["result"]

    def ask(self, code):
        """Answers once the page has drawn what came before."""
        drawn = "new Promise(go => requestAnimationFrame(() => requestAnimationFrame(go)))"
        answer = self.send("Runtime.evaluate", expression=f"{drawn}.then(() => {code})",
                           awaitPromise=True, returnByValue=True)
        assert "exceptionDetails" not in answer, answer
        return answer["result"].get("value")

    def start_afresh(self, url):
        self.send("Page.bringToFront")
        self.send("Storage.clearDataForOrigin", origin=url, storageTypes="all")
        self.send("Emulation.setEmulatedMedia", features=[])
        self.send("Emulation.clearDeviceMetricsOverride")
        self.send("Emulation.setTouchEmulationEnabled", enabled=False)
        self.send("Page.navigate", url=url)
        while not self.ask("!!document.querySelector('.held')"):
            pass

    def open_together(self, urls):
        """Opens each in a new tab, with no pause, as "Open all bookmarks" does."""
        targets = [self.send("Target.createTarget", url=url) for url in urls]
        tabs = [copy.copy(self) for _ in urls]
        for tab, target in zip(tabs, targets):
            tab.session = {}
            tab.session = tab.send("Target.attachToTarget", flatten=True, **target)
            tab.send("Page.enable")
        return tabs

    def resize(self, width, height, has_fingers=False):
        self.send("Emulation.setDeviceMetricsOverride", width=width, height=height,
                  deviceScaleFactor=1, mobile=has_fingers)
        self.send("Emulation.setTouchEmulationEnabled", enabled=has_fingers)

    def reload(self):
        self.post("Page.reload")
        self.wait_for("method", "Page.loadEventFired")
        while not self.ask("!!document.querySelector('.tile')"):
            pass

    def middle_of(self, selector):
        box = self.ask(f"document.querySelector('{selector}').getBoundingClientRect().toJSON()")
        return box["x"] + box["width"] / 2, box["y"] + box["height"] / 2

    def pixel_of(self, x, y):
        return self.ask(f"""(at => [at.x, at.y])(new DOMPoint({x}, {y})
            .matrixTransform(document.querySelector('#board > svg').getScreenCTM()))""")

    def pointer(self, event, x, y, **params):
        self.send("Input.dispatchMouseEvent", type=event, x=x, y=y, **params)
        self.ask("0")

    def press(self, x, y, kind="mouse", count=1, slip=0):
        how = {"pointerType": kind, "button": "left", "clickCount": count}
        self.pointer("mousePressed", x, y, buttons=1, **how)
        if slip:
            self.pointer("mouseMoved", x + slip, y, buttons=1, **how)
        self.pointer("mouseReleased", x + slip, y, **how)

    def title(self):
        return self.ask("document.querySelector('.current')?.textContent")

    def choices_made(self):
        return self.ask("document.querySelectorAll('.choice').length")

    def remark(self):
        return self.ask("[...document.querySelectorAll('.remark p')].map(it => it.textContent)")


def run(tests):
    signal.alarm(180)
    server = http.server.ThreadingHTTPServer(
        ("127.0.0.1", 0), functools.partial(Site, directory=os.environ["SITE"]))
    threading.Thread(target=server.serve_forever, daemon=True).start()
    failures = 0
    with tempfile.TemporaryDirectory(ignore_cleanup_errors=True) as profile:
        tab = Tab(profile)
        for test in tests:
            tab.start_afresh(f"http://127.0.0.1:{server.server_port}")
            try:
                test(tab)
            except AssertionError as failure:
                print(f"failed: {test.__name__}: {failure}")
                failures += 1
        tab.session = {}
        tab.post("Browser.close")
        tab.browser.wait()
    exit(1 if failures else 0)
