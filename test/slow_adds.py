#!/usr/bin/env python3
"""What can happen while a card is being stored, in two real tabs.

A page test waits for each add to finish, so it can't get in between. This holds the bestiary's
lock, as a slow third tab would, until the other tabs have acted.
"""
import json, time
import chromium


class Tab(chromium.Tab):
    def __init__(self, browser):
        super().__init__(browser)
        self.run("addEventListener('storage', () => window.heard = name())")

    def put_on_paper(self, name):
        hydra = {"body": [{}, {"x": 90}, {"y": 90}], "necks": [{"stroke": [{}, {"y": -90}], "lunch": "cake"}]}
        self.store(json.dumps({"battle": {"hydra": hydra}, "name": name}))

    def hold_lock(self):
        self.run("""window.release = null;
            navigator.locks.request('bestiary/', () => new Promise(done => window.release = done));
            null""")
        self.until("window.release")

    def release_lock(self):
        self.run("window.release()")


def check(browser):
    third, first, second = Tab(browser), Tab(browser), Tab(browser)
    second.press("Bestiary")

    def put_on_paper(name):
        third.put_on_paper(name)
        for tab in (first, second):
            tab.until("window.heard == '%s'" % name)

    def start_replacing(name):
        put_on_paper(name)
        third.hold_lock()
        first.press("Surprise me")
        first.press("Add it and replace")
        first.until("button('Replace it').disabled && name() == '%s'" % name)

    def expect_kept(name, cards):
        first.until("!button('Keep it')")
        third.release_lock()
        second.until("texts('.specimen h3') == '%s'" % cards)
        time.sleep(1)
        assert first.run("name()") == name

    # The beast is replaced only once its card is stored.
    start_replacing("Ann")
    third.release_lock()
    first.until("!name() && !button('Keep it')")

    # It isn't if it's kept meanwhile, or if another tab changes it.
    start_replacing("Bo")
    first.press("Keep it")
    expect_kept("Bo", "Bo|Ann")
    start_replacing("Cy")
    put_on_paper("Di")
    expect_kept("Di", "Cy|Bo|Ann")

    def add_in_both(names, refusal, count):
        third.hold_lock()
        for waiting, (tab, name) in enumerate(zip((first, second), names), start=1):
            put_on_paper(name)
            tab.press("Add this beast")
            tab.until("navigator.locks.query().then(it => it.pending.length == %d)" % waiting)
        third.release_lock()
        first.until("texts('.notice') == 'The beast has been added.'")
        second.until("texts('.notice').includes('%s')" % refusal)
        for tab in (first, second):
            tab.until("all('.specimen').length == %d && !all('[aria-busy=true]').length" % count)

    # Two tabs that add at once can't both add the same beast, or take the last place.
    first.press("Bestiary")
    add_in_both(["Di", "Di"], "is already", 4)
    for count in range(5, 24):
        put_on_paper("No. %d" % count)
        first.press("Add this beast")
        first.until("all('.specimen').length == %d && !all('[aria-busy=true]').length" % count)
    add_in_both(["Ed", "Flo"], "is full", 24)


chromium.run_in_browser(check)
