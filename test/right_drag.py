#!/usr/bin/env python3
"""A drag with the right button, which a page test has no step for."""
import json, math, time
import chromium


class Window(chromium.Window):
    def faces(self):
        return json.loads(self.run("""JSON.stringify(all('#paper .head').map(face => {
            const box = face.getBoundingClientRect();
            return [box.x + box.width / 2, box.y + box.height / 2];
        }))"""))

    def expect_faces_at(self, places, complaint):
        chromium.eventually(
            lambda: all(math.dist(*pair) < 0.5 for pair in zip(self.faces(), places)), complaint)


def check(browser):
    window = Window(browser)
    window.until("all('#paper .head').length == 8")
    time.sleep(1)
    at_rest = window.faces()
    x, y = at_rest[3]
    let_go = window.drag((x, y), (x + 50, y + 25), (x + 100, y + 50), button="right")
    browser.reply_to(let_go())
    window.expect_faces_at([(x + 100, y + 50) for x, y in at_rest], "the paper didn't follow")
    assert window.run("texts('#heads, #slashes')") == "8|0"
    window.run("all('[aria-label=\"Show all\"]')[0].click()")
    window.expect_faces_at(at_rest, "Show all didn't put the faces back")


chromium.run_in_browser(check)
