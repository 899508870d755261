#!/usr/bin/env python3
"""Two real windows that save at the same moment.

A window can't see another's save until its own code has returned, and a page test can't get in
between. This holds one window up as it's about to save, as a long slash would, until the other has
saved.
"""
import contextlib, json, threading, time
import chromium
from chromium import eventually

is_held, may_go_on = threading.Event(), threading.Event()

# It notes what the window saves. A request that blocks is what holds it up.
SPY = """
window.holdUp = () => {
    const request = new XMLHttpRequest();
    request.open('GET', '/hold', false);
    request.send();
};
const save = Storage.prototype.setItem;
Storage.prototype.setItem = function (key, text) {
    if (key != saveKey) return save.call(this, key, text);
    if (window.holds) holdUp();
    window.holds = false;
    save.call(this, key, text);
    window.saves.push(text);
};
"""


def crowd_of_80():
    """A beast that nobody drew, so that Surprise me doesn't ask."""
    def neck(length, forks=(), **pose):
        return {"stroke": [{}, {"y": -length}], "lunch": "cake", "forks": forks, "pose": pose}

    heads = [neck(160, turn=turn) for turn in (-30, -10, 10, 30)]
    trunks = [neck(900, heads, turn=6 * i - 57) for i in range(20)]
    body = [{"x": x, "y": y} for x, y in [(-90, -30), (90, -30), (90, 150), (-90, 150)]]
    return json.dumps({"battle": {"hydra": {"body": body, "necks": trunks}, "is_drawn": False}})


class Files(chromium.Files):
    def do_GET(self):
        if self.path != "/hold":
            return super().do_GET()
        is_held.set()
        may_go_on.wait(60)
        self.send_response(204)
        self.end_headers()


class Window(chromium.Window):
    def __init__(self, browser):
        super().__init__(browser)
        self.run(SPY + "window.saves = []")

    def saves(self):
        return json.loads(self.run("JSON.stringify(window.saves)"))

    def shown(self):
        return self.run("texts('.ballot-box') + all('#paper .skin').map(it => it.getAttribute('d'))")

    def middle_of(self, selector):
        time.sleep(0.3)
        return json.loads(self.run("""const box = all('%s')[0].getBoundingClientRect();
            JSON.stringify([box.x + box.width / 2, box.y + box.height / 2])""" % selector))

    def later(self, code):
        return lambda: self.run("setTimeout(() => { %s })" % code)


# Each of these gets a window ready, and returns the last step, which saves. That doesn't wait.
def hercules(window):
    window.press("3")
    return window.later("button('Unleash Hercules').click()")


def neck(window):
    window.press("Pen")
    x, y = window.middle_of("#paper .body")
    return window.drag((x, y), (x + 100, y), (x + 200, y))


def surprise(window):
    return window.later("button('Surprise me').click()")


def blank_paper(window):
    return window.later("button('Draw your own').click()")


def slash(window):
    return window.drag(window.middle_of("#paper .head"))


def change_of_mind(window):
    window.press("Pen")
    return window.drag(window.middle_of("#paper .head"))


def undo(window):
    slash(window)()
    window.until("window.saves.length")
    return window.later("all('[aria-label=Undo]')[0].click()")


def naming(window):
    window.press("Make a poster")
    return window.later("""const field = all('dialog input')[0];
        field.value = 'Otto';
        field.dispatchEvent(new InputEvent('input', {bubbles: true}))""")


@contextlib.contextmanager
def two_windows(browser):
    setup = chromium.Tab(browser)
    setup.store(crowd_of_80())
    windows = Window(browser), Window(browser)
    for window in windows:
        window.until("texts('#heads') == '80'")
    is_held.clear()
    may_go_on.clear()
    yield windows
    for window in (setup, *windows):
        window.close()


def race(slow, quick, slow_deed, quick_deed):
    """The slow window saves last, without having heard of the quick one's save."""
    case = "%s over %s: " % (slow_deed.__name__, quick_deed.__name__)
    finish_slow, finish_quick = slow_deed(slow), quick_deed(quick)
    slow.run("window.saves = []; window.holds = true")
    quick.run("window.saves = []")
    finish_slow()
    assert is_held.wait(60), case + "the slow window didn't save"
    finish_quick()
    quick.until("window.saves.length")
    time.sleep(0.1)
    may_go_on.set()
    slow.until("window.saves.length")
    for window in (slow, quick):
        eventually(lambda: not window.run("!!button('Stop him')"), case + "Hercules didn't stop")
    time.sleep(0.7)
    eventually(lambda: slow.shown() == quick.shown(), case + "the windows differ")

    # The later beast stays on the paper, unless it's Hercules's.
    winner, loser = (quick, slow) if slow_deed is hercules else (slow, quick)
    kept = winner.saves()[-1]
    assert slow.stored() == kept, case + "the wrong one stayed"

    # The other is one Undo away where the last save was made. Hercules may have got in another
    # slash and then given way, so that's his window if it saved the kept beast too.
    last = loser if kept in loser.saves() else slow
    other = [text for text in loser.saves() if text != kept][-1]
    last.run("all('[aria-label=Undo]')[0].click()")
    eventually(lambda: winner.stored() == other, case + "Undo didn't bring the other back")


def hear_late(slow, quick):
    """Old news of a slash that has since been undone isn't taken for a clash."""
    hercules(slow)()
    slow.press("Stop him")
    quick.until("texts('#slashes') == '%s'" % slow.run("texts('#slashes')"))
    his = slow.stored()
    slow.later("holdUp()")()
    assert is_held.wait(60)
    undo(quick)()
    quick.until("window.saves.length == 2")
    time.sleep(0.1)
    may_go_on.set()
    time.sleep(1)
    assert slow.stored() == his and slow.shown() == quick.shown()


def check(browser):
    races = [(hercules, deed) for deed in (neck, surprise, naming)]
    races += [(deed, hercules) for deed in (neck, surprise)]
    races += [(deed, neck) for deed in (surprise, blank_paper, slash, change_of_mind, undo, naming)]
    for deeds in races:
        with two_windows(browser) as windows:
            race(*windows, *deeds)
    with two_windows(browser) as windows:
        hear_late(*windows)


chromium.run_in_browser(check, Files)
