"""Drives a real Chromium through its debugging pipe, for the little that a page test can't do."""
import contextlib
import functools
import http.server
import json
import os
import shutil
import signal
import subprocess
import sys
import threading
import time

PROGRAM = os.environ.get("CHROME_PATH") or os.environ.get("CHROME") or shutil.which("chromium")
if not PROGRAM:
    with open(os.environ["SKIP_FILE"], "w") as reason:
        reason.write("There's no Chromium.")
    sys.exit(0)


class Files(http.server.SimpleHTTPRequestHandler):
    def log_message(self, *_):
        pass


files = functools.partial(Files, directory=os.environ["SITE"])
server = http.server.ThreadingHTTPServer(("127.0.0.1", 0), files)
threading.Thread(target=server.serve_forever, daemon=True).start()


@contextlib.contextmanager
def open_game(profile, first_script=""):
    """Starts a browser on the game's menu, and ends it with SIGKILL."""
    # Chromium wants its pipe on descriptors 3 and 4.
    browser = subprocess.Popen(
        ["sh", "-c", 'exec "$@" 3<&0 4>&1 </dev/null >/dev/null 2>&1', "sh", PROGRAM, "--headless",
         "--no-sandbox", "--remote-debugging-pipe", f"--user-data-dir={profile}",
         "--window-size=900,800", "about:blank"],
        stdin=subprocess.PIPE, stdout=subprocess.PIPE, start_new_session=True)
    try:
        yield Tab(browser, first_script)
    finally:
        os.killpg(browser.pid, signal.SIGKILL)
        browser.wait()


class Tab:
    def __init__(self, browser, first_script):
        self.browser, self.calls, self.session = browser, 0, {}
        target = self.call("Target.createTarget", url="about:blank")
        self.session = self.call("Target.attachToTarget", flatten=True, **target)
        self.call("Page.enable")
        self.call("Page.addScriptToEvaluateOnNewDocument", source=first_script)
        self.call("Page.navigate", url=f"http://127.0.0.1:{server.server_port}/")
        self.expect("Take a new lease")

    def call(self, method, **params):
        self.calls += 1
        message = {"id": self.calls, "method": method, "params": params, **self.session}
        self.browser.stdin.write(json.dumps(message).encode() + b"\0")
        self.browser.stdin.flush()
        while True:
            text = bytearray()
            while (byte := self.browser.stdout.read(1)) != b"\0":
                assert byte, "Chromium has gone"
                text += byte
            reply = json.loads(text)
            if reply.get("id") == self.calls:
                assert "result" in reply, reply
                return reply["result"]

    def run(self, script):
        reply = self.call("Runtime.evaluate", expression=script, returnByValue=True)
        assert "exceptionDetails" not in reply, reply
        return reply["result"].get("value")

    def screen(self):
        return self.run("document.body?.innerText ?? ''")

    def expect(self, words):
        deadline = time.monotonic() + 30
        while words not in self.screen():
            assert time.monotonic() < deadline, f"{words!r} isn't in {self.screen()!r}"
            time.sleep(0.05)

    def click(self, words):
        self.expect(words)
        self.run(f"""[...document.querySelectorAll("button")]
            .find(button => button.innerText.includes({json.dumps(words)})).click()""")

    def type(self, text):
        self.run("document.querySelector('input').focus()")
        self.call("Input.insertText", text=text)

    def press(self, key, code, **details):
        """`key` is what's typed, and `code` is the key's place on a US keyboard."""
        self.call("Input.dispatchKeyEvent", type="keyDown", key=key, code=code, **details)
