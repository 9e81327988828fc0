"""Drives the built site in Chromium, for the scripts beside this."""
import functools
import http.server
import json
import os
import shutil
import signal
import subprocess
import sys
import tempfile
import threading

# This runs in the page, ahead of the page's own script.
HELPERS = """
async function pass(frames) {
  while (frames--) await new Promise(requestAnimationFrame)
}

async function click(selector) {
  while (!document.querySelector(selector)) await pass(1)
  document.querySelector(selector).click()
}
"""


class QuietHandler(http.server.SimpleHTTPRequestHandler):
    def log_message(self, *_):
        pass


class Tab:
    def __init__(self, browser):
        self.browser, self.session = browser, {}
        target = self.call("Target.createTarget", url="about:blank")
        self.session = self.call("Target.attachToTarget", flatten=True, **target)

    def wait_for(self, is_wanted):
        while True:
            text = bytearray()
            while (byte := self.browser.stdout.read(1)) != b"\0":
                text += byte or sys.exit("Chromium stopped.")
            if is_wanted(message := json.loads(text)):
                return message

    def send(self, method, **params):
        request = {"id": 1, "method": method, "params": params, **self.session}
        self.browser.stdin.write(json.dumps(request).encode() + b"\0")
        self.browser.stdin.flush()

    def call(self, method, **params):
        self.send(method, **params)
        return self.wait_for(lambda message: "id" in message)["result"]

    def open(self, url, helpers):
        self.call("Page.enable")
        self.call("Page.addScriptToEvaluateOnNewDocument", source=HELPERS + helpers)
        self.send("Page.navigate", url=url)
        self.wait_for(lambda message: message.get("method") == "Page.loadEventFired")

    def resize(self, width, height):
        screen = {"width": width, "height": height, "deviceScaleFactor": 1, "mobile": False}
        self.call("Emulation.setDeviceMetricsOverride", **screen)

    def run(self, code):
        reply = self.call("Runtime.evaluate", expression=code, awaitPromise=True)
        assert "exceptionDetails" not in reply, reply
        return reply["result"].get("value")


def run(check, helpers=""):
    chromium = os.environ.get("CHROME_PATH") or os.environ.get("CHROME") or shutil.which("chromium")
    if not chromium:
        sys.exit("This needs Chromium, on PATH or in CHROME_PATH.")

    signal.signal(signal.SIGALRM, lambda *_: sys.exit("The page didn't answer in time."))
    signal.alarm(180)
    handler = functools.partial(QuietHandler, directory=os.environ["SITE"])
    server = http.server.ThreadingHTTPServer(("127.0.0.1", 0), handler)
    threading.Thread(target=server.serve_forever, daemon=True).start()

    with tempfile.TemporaryDirectory(ignore_cleanup_errors=True) as profile:
        # Chromium takes requests on descriptor 3, and answers on 4.
        command = ["sh", "-c", 'exec "$@" 3<&0 4>&1 >/dev/null 2>&1', "sh", chromium, "--headless"]
        command += ["--no-sandbox", "--remote-debugging-pipe", f"--user-data-dir={profile}"]
        with subprocess.Popen(command, stdin=subprocess.PIPE, stdout=subprocess.PIPE) as browser:
            try:
                tab = Tab(browser)
                tab.open(f"http://127.0.0.1:{server.server_port}/", helpers)
                check(tab)
            finally:
                browser.terminate()
