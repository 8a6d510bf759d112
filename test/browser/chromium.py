"""Drives Chromium, for what a scene's tab can't do: force its colors, or listen to its sound."""
import contextlib
import json
import os
import shutil
import subprocess
import sys
import tempfile
import time


def wait_until(what, condition):
    deadline = time.monotonic() + 30
    while not condition():
        assert time.monotonic() < deadline, f"gave up waiting for {what}"
        time.sleep(0.05)


@contextlib.contextmanager
def started():
    """Skips the script if this machine has no Chromium."""
    program = os.environ.get("CHROME_PATH") or shutil.which("chromium")
    if not program:
        with open(os.environ["SKIP_FILE"], "w") as file:
            file.write("Chromium isn't on the PATH")
        sys.exit(0)

    with tempfile.TemporaryDirectory(ignore_cleanup_errors=True) as profile:
        # Chromium reads commands from descriptor 3, and answers on 4.
        process = subprocess.Popen(
            ["sh", "-c", 'exec "$@" 3<&0 4>&1 </dev/null >/dev/null', "sh", program, "--headless",
             "--no-sandbox", "--remote-debugging-pipe", f"--user-data-dir={profile}",
             "--disable-background-networking", "--hide-scrollbars",
             "--autoplay-policy=document-user-activation-required"],
            stdin=subprocess.PIPE, stdout=subprocess.PIPE, stderr=subprocess.DEVNULL)
        try:
            yield Browser(process)
        finally:
            process.terminate()
            process.wait()


class Browser:
    def __init__(self, process):
        self.process, self.unread, self.last_id = process, b"", 0

    def call(self, method, **fields):
        self.last_id += 1
        command = {"id": self.last_id, "method": method, **fields}
        self.process.stdin.write(json.dumps(command).encode() + b"\0")
        self.process.stdin.flush()
        while True:
            while b"\0" not in self.unread:
                more = self.process.stdout.read1()
                assert more, "Chromium has stopped"
                self.unread += more
            text, self.unread = self.unread.split(b"\0", 1)
            reply = json.loads(text)
            if reply.get("id") == self.last_id:
                assert "error" not in reply, f"{method}: {reply['error']}"
                return reply["result"]


class Tab:
    """One person's tab, in a browser of their own. `script` in this folder runs before each page."""

    def __init__(self, browser, person, script):
        self.browser = browser
        context = browser.call("Target.createBrowserContext")
        target = browser.call("Target.createTarget", params={"url": "about:blank", **context})
        attached = browser.call("Target.attachToTarget", params={"flatten": True, **target})
        self.session = attached["sessionId"]
        self.call("Page.enable")
        self.call("Page.setBypassCSP", enabled=True)
        self.call("Emulation.setDeviceMetricsOverride",
                  width=1280, height=3800, deviceScaleFactor=1, mobile=False)
        name, value = person.cookie.split("=", 1)
        self.call("Network.setCookie", name=name, value=value, url=os.environ["URL"],
                  secure=name.startswith("__"))
        with open(os.path.join(os.path.dirname(__file__), script)) as file:
            self.call("Page.addScriptToEvaluateOnNewDocument", source=file.read())

    def call(self, method, **params):
        return self.browser.call(method, params=params, sessionId=self.session)

    def run(self, expression):
        reply = self.call("Runtime.evaluate",
                          expression=expression, awaitPromise=True, returnByValue=True)
        assert "exceptionDetails" not in reply, reply["exceptionDetails"]
        return reply["result"].get("value")

    def visit(self, path):
        self.call("Page.navigate", url=os.environ["URL"] + path)
        self.wait_for("main")

        # Buttons look enabled while the HTML loads, and are then disabled until the page's code starts.
        wait_until("the page to load", lambda: self.run("document.readyState") == "complete")

    def hide(self):
        window = self.call("Browser.getWindowForTarget")["windowId"]
        self.call("Browser.setWindowBounds", windowId=window, bounds={"windowState": "minimized"})
        wait_until("the tab to be hidden", lambda: self.run("document.hidden"))

    def wait_for(self, selector):
        wait_until(selector, lambda: self.run(f"!!document.querySelector({json.dumps(selector)})"))

    def press(self, label):
        """Clicks a button as a person does, which lets the page make sound."""
        selector = f'button[aria-label="{label}"]:enabled'
        self.wait_for(selector)
        box = self.run(f"document.querySelector('{selector}').getBoundingClientRect().toJSON()")
        for kind in ["mousePressed", "mouseReleased"]:
            self.call("Input.dispatchMouseEvent", type=kind, button="left", clickCount=1,
                      x=box["x"] + box["width"] / 2, y=box["y"] + box["height"] / 2)
