"""Drives the built page in Chromium, for input that a page test can't give.

A page test paints a frame before each step, and has only a US keyboard. Here the script sets the
page's clock, chooses when each frame is painted, and stamps each event with its own time. Times are
in milliseconds from the end of the run-up.
"""
import contextlib
import functools
import http.server
import json
import os
import shutil
import signal
import subprocess
import sys
import tempfile
import threading

CLOCK = """
{
  let now = 1000, stamp = now, waiting = new Map(), next_id = 1
  performance.now = () => now

  // An event that a script makes, such as a copy of another, is stamped when it's made.
  Object.defineProperty(Event.prototype, "timeStamp", { get() { return this.isTrusted ? stamp : now } })
  requestAnimationFrame = callback => (waiting.set(next_id, callback), next_id++)
  cancelAnimationFrame = id => waiting.delete(id)
  window.set_clock = (heard, happened = heard) => { now = heard; stamp = happened }
  window.paint = async times => {
    for (const time of times) {
      set_clock(time)
      const due = waiting
      waiting = new Map()
      for (const callback of due.values()) callback(time)
      await scheduler.postTask(() => {})
    }
  }
}
"""
RUN_UP_ENDS = 4_000


class Page:
    def __init__(self, address, commands, replies):
        self.address = address
        self.commands, self.replies, self.unread = commands, replies, b""
        self.last_id, self.session = 0, {}
        target = self.send("Target.createTarget", url="about:blank")
        self.session = self.send("Target.attachToTarget", flatten=True, **target)
        self.send("Page.enable")
        self.send("Emulation.setFocusEmulationEnabled", enabled=True)
        self.send("Page.addScriptToEvaluateOnNewDocument", source=CLOCK)

    def send(self, method, **params):
        self.last_id += 1
        command = {"id": self.last_id, "method": method, "params": params, **self.session}
        os.write(self.commands, json.dumps(command).encode() + b"\0")
        reply = self.receive("id", self.last_id)
        assert "result" in reply, reply
        return reply["result"]

    def receive(self, field, value):
        while True:
            while b"\0" not in self.unread:
                self.unread += os.read(self.replies, 65_536) or sys.exit("Chromium has gone.")
            text, self.unread = self.unread.split(b"\0", 1)
            message = json.loads(text)
            if message.get(field) == value:
                return message

    def run(self, script):
        reply = self.send("Runtime.evaluate", expression=script, awaitPromise=True, returnByValue=True)
        assert "exceptionDetails" not in reply, reply
        return reply["result"].get("value")

    def texts(self, selector):
        return self.run(f"[...document.querySelectorAll({selector!r})].map(it => it.textContent)")

    def start_riding(self):
        """Starts road 7 at Steady, and goes to the end of the run-up."""
        self.send("Page.navigate", url=f"{self.address}/?road=7")
        self.receive("method", "Page.loadEventFired")
        self.run("""(async () => {
          while (!document.querySelector(".go")) await new Promise(done => setTimeout(done, 10))

          // A canvas that has no room isn't painted, which keeps a whole ride quick.
          const sheet = new CSSStyleSheet()
          sheet.replaceSync("canvas { display: none !important }")
          document.adoptedStyleSheets.push(sheet)
          document.querySelector(".go").click()
        })()""")
        self.paint(range(-3_000, 1, 500))

    def paint(self, times):
        if times:
            self.run(f"paint({[RUN_UP_ENDS + time for time in times]})")

    def set_clock(self, heard, happened):
        self.run(f"set_clock({RUN_UP_ENDS + heard}, {RUN_UP_ENDS + happened})")

    def key(self, is_down, key, code, **more):
        kind = "keyDown" if is_down else "keyUp"
        self.send("Input.dispatchKeyEvent", type=kind, key=key, code=code, **more)

    def mouse(self, is_down, selector):
        box = self.run(f"document.querySelector({selector!r}).getBoundingClientRect().toJSON()")
        self.send(
            "Input.dispatchMouseEvent",
            type="mousePressed" if is_down else "mouseReleased",
            x=box["x"] + box["width"] / 2,
            y=box["y"] + box["height"] / 2,
            button="left",
            clickCount=1,
        )


class QuietFiles(http.server.SimpleHTTPRequestHandler):
    def log_message(self, *_):
        pass


@contextlib.contextmanager
def open_page():
    program = os.environ.get("CHROME_PATH") or shutil.which("chromium")
    if not program:
        with open(os.environ["SKIP_FILE"], "w") as reason:
            reason.write("There's no Chromium on PATH or at CHROME_PATH.")
        sys.exit(0)

    signal.signal(signal.SIGALRM, lambda *_: sys.exit("The page took over five minutes."))
    signal.alarm(300)
    files = functools.partial(QuietFiles, directory=os.environ["SITE"])
    server = http.server.ThreadingHTTPServer(("127.0.0.1", 0), files)
    threading.Thread(target=server.serve_forever, daemon=True).start()

    # Chromium reads commands from descriptor 3, and replies on 4.
    with tempfile.TemporaryDirectory(ignore_cleanup_errors=True) as profile:
        browser = subprocess.Popen(
            ["sh", "-c", 'exec "$@" 3<&0 4>&1 </dev/null >/dev/null 2>&1', "sh", program]
            + ["--headless", "--no-sandbox", "--remote-debugging-pipe", f"--user-data-dir={profile}"],
            stdin=subprocess.PIPE,
            stdout=subprocess.PIPE,
        )
        try:
            address = f"http://127.0.0.1:{server.server_port}"
            yield Page(address, browser.stdin.fileno(), browser.stdout.fileno())
        finally:
            browser.terminate()
            browser.wait()
