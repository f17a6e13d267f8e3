"""Drives the built site in Chromium, for what a page test can't set up or see."""
import contextlib, http.server, json, os, shutil, signal, subprocess, sys, tempfile, threading, time


class Site(http.server.SimpleHTTPRequestHandler):
    def __init__(self, *args):
        super().__init__(*args, directory=os.environ["SITE"])

    def log_message(self, *args):
        pass


class Tab:
    def __init__(self, browser, address):
        self.browser, self.address, self.unread, self.sent, self.session = browser, address, b"", 0, {}
        target = self.call("Target.createTarget", url="about:blank")
        self.session = self.call("Target.attachToTarget", flatten=True, **target)
        self.load()

    def call(self, method, **params):
        """Sends a command of the DevTools protocol, and waits for its result."""
        self.sent += 1
        command = {"id": self.sent, "method": method, "params": params, **self.session}
        self.browser.stdin.write(json.dumps(command).encode() + b"\0")
        self.browser.stdin.flush()
        while True:
            while b"\0" not in self.unread:
                self.unread += self.browser.stdout.read1() or sys.exit("Chromium has stopped.")
            text, self.unread = self.unread.split(b"\0", 1)
            reply = json.loads(text)
            if reply.get("id") == self.sent:
                return reply["result"] if "result" in reply else sys.exit(f"{method}: {reply}")

    def run(self, function, *args):
        """Calls a JavaScript function in the page."""
        expression = f"({function})(...{json.dumps(args)})"
        reply = self.call("Runtime.evaluate", expression=expression, awaitPromise=True, returnByValue=True)
        return sys.exit(str(reply)) if "exceptionDetails" in reply else reply["result"].get("value")

    def load(self):
        self.call("Page.navigate", url=self.address)
        for _ in range(1500):
            if self.run("() => !!document.querySelector('.web-panel')"):
                return
            time.sleep(0.02)
        sys.exit("The page didn't load.")

    def resize(self, width, height):
        self.call("Emulation.setDeviceMetricsOverride", width=width, height=height, deviceScaleFactor=1, mobile=False)

    def set_media(self, features):
        self.call("Emulation.setEmulatedMedia", features=[{"name": name, "value": it} for name, it in features.items()])

    def open_study(self, study):
        self.run("text => localStorage.setItem('study', text)", json.dumps(study))
        self.load()

    def click(self, selector):
        """Clicks without moving the pointer or the focus."""
        self.run("it => (document.querySelector(it).click(), new Promise(requestAnimationFrame))", selector)

    def point_at(self, selector):
        box = self.run("it => document.querySelector(it).getBoundingClientRect().toJSON()", selector)
        self.call("Input.dispatchMouseEvent", type="mouseMoved", x=box["x"] + box["width"] / 2, y=box["y"] + box["height"] / 2)

    def tab_to(self, selector):
        """Presses Tab until a match has the focus."""
        for _ in range(200):
            for kind in ["keyDown", "keyUp"]:
                self.call("Input.dispatchKeyEvent", type=kind, key="Tab", windowsVirtualKeyCode=9)
            if self.run("it => document.activeElement.matches(it)", selector):
                return
        sys.exit(f"Tab doesn't reach {selector}.")

    def ink(self, selector):
        """A picture of each match, as rows of Bools for the pixels that stand out from its ground."""
        boxes = self.run(
            """it => [...document.querySelectorAll(it)].map(match => match.getBoundingClientRect())
                .map(box => [box.x, box.y, box.width, box.height].map(Math.round))""",
            selector,
        )
        return self.run(
            """async (png, boxes) => {
                const picture = await createImageBitmap(new Blob([Uint8Array.from(atob(png), it => it.charCodeAt())]));
                const pen = new OffscreenCanvas(picture.width, picture.height).getContext("2d");
                pen.drawImage(picture, 0, 0);
                return boxes.map(([x, y, width, height]) => {
                    const { data } = pen.getImageData(x, y, width, height);
                    const gray = at => (data[4 * at] + data[4 * at + 1] + data[4 * at + 2]) / 3;
                    const row = y => Array.from({ length: width }, (_, x) => Math.abs(gray(y * width + x) - gray(0)) > 60);
                    return Array.from({ length: height }, (_, y) => row(y));
                });
            }""",
            self.call("Page.captureScreenshot")["data"],
            boxes,
        )


@contextlib.contextmanager
def open_tab():
    server = http.server.ThreadingHTTPServer(("127.0.0.1", 0), Site)
    threading.Thread(target=server.serve_forever, daemon=True).start()
    chromium = os.environ.get("CHROME_PATH") or shutil.which("chromium") or sys.exit("Chromium wasn't found.")
    with tempfile.TemporaryDirectory(ignore_cleanup_errors=True) as profile:
        flags = ["--headless", "--disable-background-networking", "--remote-debugging-pipe", f"--user-data-dir={profile}"]
        flags.append("--blink-settings=primaryHoverType=2,availableHoverTypes=2")  # This gives it a mouse.
        if os.geteuid() == 0:
            flags.append("--no-sandbox")  # Chromium has none for root.

        # Chromium reads commands from descriptor 3, and answers on 4.
        command = ["sh", "-c", 'exec "$@" 3<&0 4>&1 >/dev/null 2>&1', "sh", chromium, *flags]
        browser = subprocess.Popen(command, stdin=subprocess.PIPE, stdout=subprocess.PIPE, start_new_session=True)
        try:
            yield Tab(browser, f"http://127.0.0.1:{server.server_port}/")
        finally:
            os.killpg(browser.pid, signal.SIGKILL)
            browser.wait()
