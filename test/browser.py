"""Drives a real Chromium, for a script that needs to see what's drawn."""
import contextlib
import json
import os
import select
import shutil
import subprocess
import tempfile

from server import PORT, running, wait_until

# Finds a button or a link by its name, or a field by its label. An open dialog hides the rest.
CONTROL = """name => {
  // A screen that the server drew isn't ready until the page's script has taken it over.
  if (document.readyState != "complete" || document.getElementById("first-draw")) return

  const within = document.querySelector("dialog[open]") ?? document

  // A script can press before a form's own code has come, and is then asked to press again.
  if (within.querySelector(".form-error")?.textContent.includes("hasn't finished loading")) {
    return void within.querySelector("form button.primary").click()
  }

  const label = it => it.ariaLabel ?? (it.labels?.[0]?.childNodes[0] ?? it).textContent.trim()
  const all = within.querySelectorAll("a, button, input, select, textarea")
  return [...all].find(it => label(it) == name && it.checkVisibility())
}"""


class Tab:
    """One tab, which is driven by Chromium's DevTools protocol."""

    def __init__(self, chromium, cookies):
        self.chromium, self.session, self.last_id, self.unread = chromium, {}, 0, b""
        target = self.send("Target.createTarget", url="about:blank")
        self.session = self.send("Target.attachToTarget", flatten=True, **target)
        self.send("Page.enable")
        self.send("Emulation.setFocusEmulationEnabled", enabled=True)
        for cookie in cookies:
            name, value = cookie.split("=", 1)
            self.send("Network.setCookie", name=name, value=value, url=f"http://127.0.0.1:{PORT}")
        self.resize(1280, 900)

    def post(self, method, **params):
        self.last_id += 1
        message = {"id": self.last_id, "method": method, "params": params, **self.session}
        self.chromium.stdin.write(json.dumps(message).encode() + b"\0")
        self.chromium.stdin.flush()
        return self.last_id

    def send(self, method, **params):
        sent_id = self.post(method, **params)
        while True:
            while b"\0" not in self.unread:
                assert select.select([self.chromium.stdout], [], [], 120)[0], f"{method} hangs"
                more = os.read(self.chromium.stdout.fileno(), 1 << 16)
                assert more, "Chromium has stopped"
                self.unread += more
            text, self.unread = self.unread.split(b"\0", 1)
            reply = json.loads(text)
            if reply.get("method") == "Page.javascriptDialogOpening":
                # The page asks "Leave site?" while a save's reply is still on its way.
                self.post("Page.handleJavaScriptDialog", accept=True)
            elif reply.get("id") == sent_id:
                assert "result" in reply, (method, reply)
                return reply["result"]

    def run(self, function, *arguments):
        code = f"({function})(...{json.dumps(arguments)})"
        reply = self.send("Runtime.evaluate", expression=code, returnByValue=True)
        assert "exceptionDetails" not in reply, reply["result"]
        return reply["result"].get("value")

    def resize(self, width, height):
        size = dict(width=width, height=height, deviceScaleFactor=1, mobile=False)
        self.send("Emulation.setDeviceMetricsOverride", **size)

    def visit(self, path):
        self.send("Page.navigate", url=f"http://127.0.0.1:{PORT}{path}")

    def use(self, name, action):
        steps = f"name => {{ const it = ({CONTROL})(name); if (it) {{ {action} }}; return !!it }}"
        try:
            wait_until(lambda: self.run(steps, name), f"“{name}”")
        except AssertionError:
            print("The page shows:", self.run("() => document.body.innerText"))
            raise

    def wait_for(self, name):
        self.use(name, "")

    def click(self, name):
        self.use(name, "it.click()")

    def type(self, name, text):
        self.use(name, "it.focus(); it.select()")
        self.send("Input.insertText", text=text)

    def choose(self, name, value):
        tell = "for (const kind of ['input', 'change']) it.dispatchEvent(new Event(kind, {bubbles: true}))"
        self.use(name, f"it.value = {json.dumps(value)}; {tell}")


@contextlib.contextmanager
def new_tab(client):
    """Runs Chromium, and gives a Tab that's signed in as `client` is."""
    path = os.environ.get("CHROME_PATH") or shutil.which("chromium") or "google-chrome"
    with tempfile.TemporaryDirectory(ignore_cleanup_errors=True) as folder:
        flags = ["--headless", "--remote-debugging-pipe", f"--user-data-dir={folder}"]
        if os.geteuid() == 0 or os.environ.get("STET_NO_BROWSER_SANDBOX"):
            flags.append("--no-sandbox")

        # Chromium takes its commands from descriptor 3, and answers on 4.
        launch = ["sh", "-c", 'exec "$@" 3<&0 4>&1 >/dev/null', "sh", path, *flags]
        with running(launch, stdin=subprocess.PIPE, stdout=subprocess.PIPE) as chromium:
            yield Tab(chromium, client.cookies)
