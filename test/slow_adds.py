#!/usr/bin/env python3
"""What can happen while a card is being stored, in two real tabs.

A page test waits for each add to finish, so it can't get in between. This holds the bestiary's
lock, as a slow third tab would, until the other tabs have acted.
"""
import fcntl, functools, http.server, json, os, shutil, subprocess, sys, tempfile, threading, time

HELPERS = """
const all = selector => [...document.querySelectorAll(selector)];
const button = label => all('button').find(it => it.textContent.trim() == label);
const texts = selector => all(selector).map(it => it.textContent).join('|');
const name = () => JSON.parse(localStorage['hydra-pen']).name;
"""


class Files(http.server.SimpleHTTPRequestHandler):
    def log_message(self, *_):
        pass


class Browser:
    def __init__(self, program, profile):
        (commands, self.commands), (self.replies, replies) = os.pipe(), os.pipe()
        ends = [fcntl.fcntl(end, fcntl.F_DUPFD, 5) for end in (commands, replies)]

        # Chromium reads its commands from descriptor 3, and replies on 4.
        self.process = subprocess.Popen(
            ["bash", "-c", 'exec "$@" 3<&%d 4>&%d' % tuple(ends), "-", program, "--headless",
             "--no-sandbox", "--remote-debugging-pipe", "--user-data-dir=" + profile],
            pass_fds=ends, stderr=subprocess.DEVNULL)
        for end in ends + [commands, replies]:
            os.close(end)
        self.count, self.unread = 0, b""

    def call(self, method, session=None, **params):
        self.count += 1
        command = {"id": self.count, "method": method, "params": params}
        if session:
            command["sessionId"] = session
        os.write(self.commands, json.dumps(command).encode() + b"\0")
        while True:
            while b"\0" not in self.unread:
                self.unread += os.read(self.replies, 1 << 16) or sys.exit("Chromium has gone")
            line, self.unread = self.unread.split(b"\0", 1)
            reply = json.loads(line)
            if reply.get("id") == self.count:
                return reply.get("result", {})


class Tab:
    def __init__(self, browser):
        self.browser = browser
        target = browser.call("Target.createTarget", url=address, newWindow=True)
        self.session = browser.call("Target.attachToTarget", **target, flatten=True)["sessionId"]
        self.until("all('#paper .head').length > 0")
        self.run("addEventListener('storage', () => window.heard = name())")

    def run(self, code):
        reply = self.browser.call(
            "Runtime.evaluate", self.session, expression="{%s %s}" % (HELPERS, code),
            awaitPromise=True)
        return reply.get("result", {}).get("value")

    def until(self, condition):
        deadline = time.monotonic() + 60
        while not self.run("Promise.resolve(%s).then(Boolean)" % condition):
            assert time.monotonic() < deadline, (condition, self.run("document.body.innerText"))
            time.sleep(0.05)

    def press(self, label):
        self.until("button('%s') && !button('%s').disabled" % (label, label))
        self.run("button('%s').click()" % label)

    def put_on_paper(self, name):
        """The other tabs take this for a change that was made here."""
        hydra = {"body": [{}, {"x": 90}, {"y": 90}], "necks": [{"stroke": [{}, {"y": -90}], "lunch": "cake"}]}
        save = json.dumps({"battle": {"hydra": hydra}, "name": name})
        self.run("localStorage['hydra-pen'] = %s" % json.dumps(save))

    def hold_lock(self):
        self.run("""window.release = null;
            navigator.locks.request('bestiary/', () => new Promise(done => window.release = done));
            null""")
        self.until("window.release")

    def release_lock(self):
        self.run("window.release()")


def check(browser):
    third, first, second = Tab(browser), Tab(browser), Tab(browser)
    second.press("Bestiary")

    def put_on_paper(name):
        third.put_on_paper(name)
        for tab in (first, second):
            tab.until("window.heard == '%s'" % name)

    def start_replacing(name):
        put_on_paper(name)
        third.hold_lock()
        first.press("Surprise me")
        first.press("Add it and replace")
        first.until("button('Replace it').disabled && name() == '%s'" % name)

    def expect_kept(name, cards):
        first.until("!button('Keep it')")
        third.release_lock()
        second.until("texts('.specimen h3') == '%s'" % cards)
        time.sleep(1)
        assert first.run("name()") == name

    # The beast is replaced only once its card is stored.
    start_replacing("Ann")
    third.release_lock()
    first.until("!name() && !button('Keep it')")

    # It isn't if it's kept meanwhile, or if another tab changes it.
    start_replacing("Bo")
    first.press("Keep it")
    expect_kept("Bo", "Bo|Ann")
    start_replacing("Cy")
    put_on_paper("Di")
    expect_kept("Di", "Cy|Bo|Ann")

    def add_in_both(names, refusal, count):
        third.hold_lock()
        for waiting, (tab, name) in enumerate(zip((first, second), names), start=1):
            put_on_paper(name)
            tab.press("Add this beast")
            tab.until("navigator.locks.query().then(it => it.pending.length == %d)" % waiting)
        third.release_lock()
        first.until("texts('.notice') == 'The beast has been added.'")
        second.until("texts('.notice').includes('%s')" % refusal)
        for tab in (first, second):
            tab.until("all('.specimen').length == %d && !all('[aria-busy=true]').length" % count)

    # Two tabs that add at once can't both add the same beast, or take the last place.
    first.press("Bestiary")
    add_in_both(["Di", "Di"], "is already", 4)
    for count in range(5, 24):
        put_on_paper("No. %d" % count)
        first.press("Add this beast")
        first.until("all('.specimen').length == %d && !all('[aria-busy=true]').length" % count)
    add_in_both(["Ed", "Flo"], "is full", 24)


program = os.environ.get("CHROME") or os.environ.get("CHROME_PATH") or shutil.which("chromium")
handler = functools.partial(Files, directory=os.environ["SITE"])
server = http.server.ThreadingHTTPServer(("127.0.0.1", 0), handler)
address = "http://127.0.0.1:%d/" % server.server_port
threading.Thread(target=server.serve_forever, daemon=True).start()
with tempfile.TemporaryDirectory(ignore_cleanup_errors=True) as profile:
    browser = Browser(program or sys.exit("This test needs Chromium."), profile)
    try:
        check(browser)
    finally:
        browser.call("Browser.close")
        browser.process.wait()
