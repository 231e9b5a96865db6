"""Opens the built page in Chromium, for the scripts beside this file.

It speaks the DevTools protocol over a pipe, so it needs nothing but Python's own library.
"""
import contextlib
import functools
import http.server
import json
import os
import shutil
import signal
import subprocess
import sys
import tempfile
import threading
import time
from pathlib import Path

# A script fails if its browser is still open after this many seconds.
TIME_LIMIT = 240

# Any JavaScript that's run may use these. If the page is shown in a frame, `all` looks there.
HELPERS = """
    const all = selector => [...(frames[0] ?? window).document.querySelectorAll(selector)]
    const pause = milliseconds => new Promise(go => setTimeout(go, milliseconds))
"""


class Site(http.server.SimpleHTTPRequestHandler):
    def __init__(self, *args):
        super().__init__(*args, directory=os.environ["SITE"])

    def log_message(self, *args):
        pass


@functools.cache
def site_address():
    """A script has just one server, since a browser keeps each port's storage apart."""
    server = http.server.ThreadingHTTPServer(("127.0.0.1", 0), Site)
    threading.Thread(target=server.serve_forever, daemon=True).start()
    return f"http://127.0.0.1:{server.server_port}/"


class Tab:
    def __init__(self, browser, address):
        self.browser, self.address = browser, address
        self.unread, self.last_id, self.session = b"", 0, {}
        target = self.call("Target.createTarget", url="about:blank")
        self.session = self.call("Target.attachToTarget", flatten=True, **target)
        self.call("Page.enable")
        self.load()

    def call(self, method, **params):
        self.last_id += 1
        request = {"id": self.last_id, "method": method, "params": params, **self.session}
        self.browser.stdin.write(json.dumps(request).encode() + b"\0")
        self.browser.stdin.flush()
        while (reply := self.read()).get("id") != self.last_id:
            pass
        assert "error" not in reply, reply
        return reply["result"]

    def read(self):
        while b"\0" not in self.unread:
            more = self.browser.stdout.read1()
            assert more, "Chromium crashed, or ran out of time"
            self.unread += more
        message, self.unread = self.unread.split(b"\0", 1)
        return json.loads(message)

    def run(self, function, *args):
        """Calls a JavaScript function in the page, and waits for its result."""
        call = f"{{ {HELPERS}; ({function})(...{json.dumps(args)}) }}"
        reply = self.call("Runtime.evaluate", expression=call,
                          awaitPromise=True, returnByValue=True, userGesture=True)
        assert "exceptionDetails" not in reply, reply
        return reply["result"].get("value")

    def texts(self, selector):
        return self.run("selector => all(selector).map(it => it.textContent)", selector)

    def count(self, selector):
        return len(self.texts(selector))

    def wait_for(self, selector, saying="", count=1, seconds=TIME_LIMIT):
        """Waits until so many of a selector's matches have these words in them."""
        deadline = time.monotonic() + seconds
        while sum(saying in text for text in self.texts(selector)) < count:
            assert time.monotonic() < deadline, f"the page never showed {selector} {saying}"
            time.sleep(0.01)

    def click(self, selector, name=None):
        """Clicks the first match, or the one with this name, and gives the page time to draw."""
        self.run("""async (selector, name) => {
            const isNamed = it => (it.ariaLabel ?? it.textContent.trim()) == name
            all(selector).find(it => !name || isNamed(it)).click()
            await pause(100)
        }""", selector, name)

    def click_buttons(self, *names):
        for name in names:
            self.click("button, [role=menuitem]", name)

    def focus(self, selector):
        """Any text in the field is selected, so that typing replaces it."""
        self.run("selector => { const [it] = all(selector); it.focus(); it.select?.() }", selector)

    def press(self, key, **more):
        """Presses a real key, of which `more` has what Input.dispatchKeyEvent is to say."""
        self.call("Input.dispatchKeyEvent", type="keyDown", key=key, **more)
        self.call("Input.dispatchKeyEvent", type="keyUp", key=key)

    def visit(self, address):
        self.call("Page.navigate", url=address)
        while self.read().get("method") != "Page.loadEventFired":
            pass

    def load(self):
        self.visit(self.address)
        self.wait_for(".leaf")

    def store(self, variant, **settings):
        """Makes this variant the saved work, if nothing has been edited yet."""
        book = {"variants": [variant], **settings}
        self.run("book => localStorage['tuning-strips'] = JSON.stringify(book)", book)

    def open(self, variant, **settings):
        self.store(variant, **settings)
        self.load()

    def crash(self):
        """Kills this browser and its helpers, with no chance to write anything."""
        os.killpg(self.browser.pid, signal.SIGKILL)


@contextlib.contextmanager
def open_tab(profile=None):
    """Browsers that are given the same `profile` folder share what's been saved."""
    chromium = os.environ.get("CHROME_PATH") or shutil.which("chromium")
    if not chromium:
        Path(os.environ["SKIP_FILE"]).write_text("Chromium isn't installed.")
        sys.exit()

    with tempfile.TemporaryDirectory(ignore_cleanup_errors=True) as folder:
        # Chromium reads its commands from descriptor 3, and answers on 4.
        browser = subprocess.Popen(
            ["sh", "-c", 'exec "$@" 3<&0 4>&1 </dev/null >/dev/null 2>&1', "sh",
             chromium, "--headless", "--no-sandbox", "--disable-background-networking",
             "--hide-scrollbars", "--remote-debugging-pipe",
             f"--user-data-dir={profile or folder}"],
            stdin=subprocess.PIPE, stdout=subprocess.PIPE, start_new_session=True,
        )
        watchdog = threading.Timer(TIME_LIMIT, browser.kill)
        watchdog.start()
        try:
            yield Tab(browser, site_address())
        finally:
            browser.terminate()
            browser.wait()
            watchdog.cancel()
