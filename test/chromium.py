"""Drives a headless Chromium through its DevTools pipe, for printer.py."""
import contextlib
import json
import shutil
import subprocess
import tempfile
from pathlib import Path

NAMES = ["chromium", "chromium-browser", "google-chrome"]
COMMAND = next(filter(None, map(shutil.which, NAMES)), None)

# Chromium reads its requests from file 3, and replies on file 4.
WITH_PIPES = ["sh", "-c", 'exec "$@" 3<&0 4>&1 </dev/null >/dev/null 2>&1', "sh"]

# Its sandbox won't start in most containers, and it opens only this program's pages.
FLAGS = ["--headless", "--remote-debugging-pipe", "--no-sandbox", "--disable-gpu"]


class Tab:
    def __init__(self, browser):
        self.browser, self.unread, self.session = browser, b"", {}
        target = self.call("Target.createTarget", url="about:blank")
        self.session = self.call("Target.attachToTarget", flatten=True, **target)
        self.call("Page.enable")

    def receive(self):
        while b"\0" not in self.unread:
            piece = self.browser.stdout.read1()
            assert piece, "Chromium has stopped"
            self.unread += piece
        message, self.unread = self.unread.split(b"\0", 1)
        return json.loads(message)

    def send(self, method, **params):
        request = {"id": 1, "method": method, "params": params, **self.session}
        self.browser.stdin.write(json.dumps(request).encode() + b"\0")
        self.browser.stdin.flush()

    def call(self, method, **params):
        self.send(method, **params)
        reply = next(message for message in iter(self.receive, None) if "id" in message)
        assert "result" in reply, reply
        return reply["result"]

    def open(self, path):
        """Waits for both the reply and the page, which may come in either order."""
        self.send("Page.navigate", url=Path(path).resolve().as_uri())
        awaited = {"reply", "Page.loadEventFired"}
        while awaited:
            awaited.discard(self.receive().get("method", "reply"))

    def evaluate(self, script):
        settings = {"awaitPromise": True, "returnByValue": True}
        reply = self.call("Runtime.evaluate", expression=script, **settings)
        assert "exceptionDetails" not in reply, reply
        return reply["result"]["value"]


@contextlib.contextmanager
def new_tab():
    """Chromium quits when its pipe is closed, as it is on leaving the `with`."""
    with tempfile.TemporaryDirectory(ignore_cleanup_errors=True) as profile:
        command = [*WITH_PIPES, COMMAND, *FLAGS, f"--user-data-dir={profile}"]
        with subprocess.Popen(command, stdin=subprocess.PIPE, stdout=subprocess.PIPE) as browser:
            yield Tab(browser)
