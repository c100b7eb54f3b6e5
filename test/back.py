#!/usr/bin/env python3
"""Presses Back and Forward in a Chromium whose back/forward cache is on.

Stet's test tabs load a page afresh at Back. A real browser brings back the old page, vars and all.
"""
import functools
import http.server
import json
import os
import shutil
import subprocess
import sys
import tempfile
import threading
import time

FRIENDS_LINK = "?dance=shepherds-hey&calls=HHHR"
LABELS = {"H": "Hop", "B": "Hop back", "L": "Turn left", "R": "Turn right"}
PATIENCE = 30  # In seconds.


class Site(http.server.SimpleHTTPRequestHandler):
    def log_message(self, *_):
        pass


class Chromium:
    """Speaks the DevTools protocol, which Chromium reads from file 3 and answers on file 4."""

    def __init__(self, program, profile):
        self.process = subprocess.Popen(
            ["sh", "-c", 'exec "$@" 3<&0 4>&1 </dev/null >/dev/null 2>&1', "sh", program,
             "--headless", "--no-sandbox", "--mute-audio", "--remote-debugging-pipe",
             "--disable-background-networking", f"--user-data-dir={profile}"],
            stdin=subprocess.PIPE, stdout=subprocess.PIPE, bufsize=0)
        self.sent = 0
        self.unread = b""

    def ask(self, method, session=None, **params):
        self.sent += 1
        message = {"id": self.sent, "method": method, "params": params}
        if session:
            message["sessionId"] = session
        self.process.stdin.write(json.dumps(message).encode() + b"\0")
        while True:
            while b"\0" not in self.unread:
                more = self.process.stdout.read(65536)
                assert more, "Chromium has ended"
                self.unread += more
            text, self.unread = self.unread.split(b"\0", 1)
            reply = json.loads(text)
            if reply.get("id") == self.sent:
                return reply.get("result", {})

    def close(self):
        self.ask("Browser.close")
        self.process.wait()


class Tab:
    """The only tab of a fresh browser, at the page."""

    def __init__(self, chromium, site):
        self.site = site
        context = chromium.ask("Target.createBrowserContext")
        target = chromium.ask("Target.createTarget", url="about:blank", **context)
        session = chromium.ask("Target.attachToTarget", flatten=True, **target)["sessionId"]
        self.ask = functools.partial(chromium.ask, session=session)
        self.visit("")

    def run(self, script):
        reply = self.ask("Runtime.evaluate", expression=script, returnByValue=True)
        return reply.get("result", {}).get("value")

    def expect(self, script, wanted):
        deadline = time.monotonic() + PATIENCE
        while (found := self.run(script)) != wanted:
            assert time.monotonic() < deadline, f"wanted {wanted!r}, but found {found!r}"
            time.sleep(0.05)

    def go(self, method, from_cache=False, **params):
        """Leaves the page, and waits for the next. One that's from the cache says so."""
        self.run("window.state = 'left';"
                 "onpageshow = event => { if (event.persisted) window.state = 'cached' }")
        self.ask(method, **params)
        self.expect("document.querySelector('.stage') && (window.state ?? 'loaded')",
                    "cached" if from_cache else "loaded")

    def visit(self, query):
        self.go("Page.navigate", url=f"{self.site}/{query}", transitionType="typed")

    def reload(self):
        self.go("Page.reload")

    def step(self, by):
        history = self.ask("Page.getNavigationHistory")
        entry = history["entries"][history["currentIndex"] + by]
        self.go("Page.navigateToHistoryEntry", from_cache=True, entryId=entry["id"])

    def back(self):
        self.step(-1)

    def forward(self):
        self.step(1)

    def click(self, *labels):
        for label in labels:
            self.expect(f"""(button => button ? (button.click(), "clicked") : "no such button")(
                [...document.querySelectorAll("button:enabled")].find(
                    it => (it.ariaLabel ?? it.textContent.trim()) == {json.dumps(label)}))""",
                        "clicked")

    def call_out(self, letters):
        self.click(*(LABELS[letter] for letter in letters))

    def press(self, key):
        for kind in ["keyDown", "keyUp"]:
            self.ask("Input.dispatchKeyEvent", type=kind, key=key, code=f"Key{key.upper()}")

    def type_title(self, title):
        self.run("document.querySelector('.keeping input').focus()")
        self.ask("Input.insertText", text=title)

    def expect_texts(self, selector, texts):
        self.expect(f"[...document.querySelectorAll({json.dumps(selector)})]"
                    ".map(it => it.textContent.trim())", texts)

    def expect_title(self, title):
        self.expect_texts(".heading h2", [title])

    def expect_ribbon(self, letters):
        calls = [f"Call {i + 1}: {LABELS[letter]}" for i, letter in enumerate(letters)]
        self.expect("[...document.querySelectorAll('.ribbon .called')]"
                    ".map(it => it.ariaLabel).sort()", sorted(calls))


def a_dance_keeps_its_calls(tab):
    tab.call_out("HL")
    tab.visit(FRIENDS_LINK)
    tab.click("Back to your dance")
    tab.call_out("RBLLH")
    tab.back()
    tab.expect_ribbon("HLRBLLH")
    tab.call_out("B")
    tab.forward()
    tab.expect_ribbon("HLRBLLHB")
    tab.reload()
    tab.expect_ribbon("HLRBLLHB")


def undo_takes_back_one_call_of_a_draft(tab):
    tab.click("Dances", "Make a dance", "Call the steps")
    tab.call_out("HL")
    tab.visit(FRIENDS_LINK)
    tab.click("Dances", "Back to your draft")
    tab.call_out("RBLLH")
    tab.back()
    tab.click("Undo")
    tab.expect_ribbon("HLRBLL")


def a_draft_that_is_newer_than_the_page_has_undo(tab):
    tab.visit(FRIENDS_LINK)
    tab.click("Dances", "Make a dance", "Call the steps")
    tab.call_out("HLH")
    tab.back()
    tab.expect_ribbon("HLH")
    tab.press("z")
    tab.expect_ribbon("HL")


def a_reload_shows_the_dance_that_back_showed(tab):
    tab.call_out("HL")
    tab.visit("?dance=trunkles&calls=HHLHHL")
    tab.back()
    tab.expect_ribbon("HL")
    tab.forward()
    tab.reload()
    tab.expect_title("Trunkles")
    tab.back()
    tab.expect_title("Shepherd’s Hey")
    tab.reload()
    tab.expect_ribbon("HL")


def a_dance_that_a_later_page_finished_starts_afresh(tab):
    tab.call_out("HH")
    tab.visit(FRIENDS_LINK)
    tab.click("Back to your dance")
    tab.call_out("HR")
    tab.expect_texts(".result h3", ["Danced in 4 calls"])
    tab.back()
    tab.expect_title("Shepherd’s Hey")
    tab.expect_texts(".tally strong", ["0 calls"])
    tab.expect_texts(".undo:disabled", ["Undo"])
    tab.expect_texts(".friend p", ["Your friend took 4 calls."])
    tab.click("Dances")
    tab.expect_texts("[data-piece=shepherds-hey] small", ["Par 4 · best 4"])


def a_draft_that_a_later_page_kept_is_gone(tab):
    tab.click("Dances", "Make a dance", "Call the steps")
    tab.call_out("HL")
    tab.visit(FRIENDS_LINK)
    tab.click("Dances", "Back to your draft")
    tab.type_title("Mine")
    tab.click("Keep this dance")
    tab.expect_title("Mine")
    tab.back()
    tab.expect_title("Shepherd’s Hey")
    tab.expect_texts(".tally strong", ["0 calls"])
    tab.click("Dances")
    tab.expect_texts(".own :is(strong, small)", ["Mine", "Par 2"])
    tab.expect_texts(".own header button", ["Make a dance"])


CASES = [
    a_dance_keeps_its_calls,
    undo_takes_back_one_call_of_a_draft,
    a_draft_that_is_newer_than_the_page_has_undo,
    a_reload_shows_the_dance_that_back_showed,
    a_dance_that_a_later_page_finished_starts_afresh,
    a_draft_that_a_later_page_kept_is_gone,
]


def main():
    program = os.environ.get("CHROME_PATH") or shutil.which("chromium") or shutil.which("chrome")
    if not program:
        with open(os.environ["SKIP_FILE"], "w") as reason:
            reason.write("It needs Chromium, on PATH or in CHROME_PATH.")
        return 0

    site = functools.partial(Site, directory=os.environ["SITE"])
    server = http.server.ThreadingHTTPServer(("127.0.0.1", 0), site)
    threading.Thread(target=server.serve_forever, daemon=True).start()
    failures = 0
    with tempfile.TemporaryDirectory(ignore_cleanup_errors=True) as profile:
        chromium = Chromium(program, profile)
        for case in CASES:
            try:
                case(Tab(chromium, f"http://127.0.0.1:{server.server_port}"))
            except AssertionError as failure:
                print(f"{case.__name__}: {failure}")
                failures += 1
        chromium.close()
    return 1 if failures else 0


if __name__ == "__main__":
    sys.exit(main())
