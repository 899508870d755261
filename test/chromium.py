"""Drives the built page in real windows of Chromium, for the scripts beside it."""
import fcntl, functools, http.server, json, os, shutil, subprocess, sys, tempfile, threading, time

HELPERS = """
const all = selector => [...document.querySelectorAll(selector)];
const button = label => all('button').find(it => it.textContent.trim() == label);
const texts = selector => all(selector).map(it => it.textContent).join('|');
const saveKey = 'hydra-pen';
const name = () => JSON.parse(localStorage[saveKey]).name;
"""


class Files(http.server.SimpleHTTPRequestHandler):
    def log_message(self, *_):
        pass


class Browser:
    def __init__(self, program, profile, address):
        (commands, self.commands), (self.replies, replies) = os.pipe(), os.pipe()
        ends = [fcntl.fcntl(end, fcntl.F_DUPFD, 5) for end in (commands, replies)]

        # Chromium reads its commands from descriptor 3, and replies on 4.
        self.process = subprocess.Popen(
            ["bash", "-c", 'exec "$@" 3<&%d 4>&%d' % tuple(ends), "-", program, "--headless",
             "--no-sandbox", "--remote-debugging-pipe", "--user-data-dir=" + profile],
            pass_fds=ends, stderr=subprocess.DEVNULL)
        for end in ends + [commands, replies]:
            os.close(end)
        self.count, self.unread, self.address = 0, b"", address

    def call(self, method, session=None, **params):
        return self.reply_to(self.send(method, session, **params))

    def send(self, method, session=None, **params):
        self.count += 1
        command = {"id": self.count, "method": method, "params": params}
        if session:
            command["sessionId"] = session
        os.write(self.commands, json.dumps(command).encode() + b"\0")
        return self.count

    def reply_to(self, number):
        while True:
            while b"\0" not in self.unread:
                self.unread += os.read(self.replies, 1 << 16) or sys.exit("Chromium has gone")
            line, self.unread = self.unread.split(b"\0", 1)
            reply = json.loads(line)
            if reply.get("id") == number:
                return reply.get("result", {})


class Tab:
    def __init__(self, browser):
        self.browser = browser
        self.target = browser.call("Target.createTarget", url=browser.address, newWindow=True)
        attached = browser.call("Target.attachToTarget", **self.target, flatten=True)
        self.session = attached["sessionId"]
        self.until("all('#paper').length > 0")

    def close(self):
        self.browser.call("Target.closeTarget", **self.target)

    def run(self, code):
        reply = self.browser.call(
            "Runtime.evaluate", self.session, expression="{%s %s}" % (HELPERS, code),
            awaitPromise=True)
        return reply.get("result", {}).get("value")

    def until(self, condition):
        deadline = time.monotonic() + 60
        while not self.run("Promise.resolve(%s).then(Boolean)" % condition):
            assert time.monotonic() < deadline, (condition, self.run("document.body.innerText"))
            time.sleep(0.05)

    def stored(self):
        return self.run("localStorage[saveKey]")

    def store(self, save):
        """The other tabs take this for a change that was made here."""
        self.run("localStorage[saveKey] = %s" % json.dumps(save))

    def press(self, label):
        self.until("button('%s') && !button('%s').disabled" % (label, label))
        self.run("button('%s').click()" % label)


class Window(Tab):
    """A tab of 1280 by 800 with a mouse, in which the beast is at rest at once."""

    def __init__(self, browser):
        super().__init__(browser)
        browser.call("Emulation.setDeviceMetricsOverride", self.session, width=1280, height=800,
                     deviceScaleFactor=1, mobile=False)
        browser.call("Emulation.setEmulatedMedia", self.session,
                     features=[{"name": "prefers-reduced-motion", "value": "reduce"}])

    def drag(self, *places, button="left"):
        """Presses and drags, and returns a function that lets go."""
        def send(kind, place):
            return self.browser.send("Input.dispatchMouseEvent", self.session, type=kind,
                                     x=place[0], y=place[1], button=button, clickCount=1)

        self.browser.reply_to(send("mousePressed", places[0]))
        for place in places[1:]:
            self.browser.reply_to(send("mouseMoved", place))
        return lambda: send("mouseReleased", places[-1])


def eventually(condition, complaint):
    deadline = time.monotonic() + 30
    while not condition():
        assert time.monotonic() < deadline, complaint
        time.sleep(0.05)


def run_in_browser(check, files=Files):
    """Serves the site, and gives `check` a browser that has nothing saved."""
    program = os.environ.get("CHROME") or os.environ.get("CHROME_PATH") or shutil.which("chromium")
    handler = functools.partial(files, directory=os.environ["SITE"])
    server = http.server.ThreadingHTTPServer(("127.0.0.1", 0), handler)
    address = "http://127.0.0.1:%d/" % server.server_port
    threading.Thread(target=server.serve_forever, daemon=True).start()
    with tempfile.TemporaryDirectory(ignore_cleanup_errors=True) as profile:
        browser = Browser(program or sys.exit("This test needs Chromium."), profile, address)
        try:
            check(browser)
        finally:
            browser.call("Browser.close")
            browser.process.wait()
