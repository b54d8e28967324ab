"""Drives the built site in Chromium, for what a page test can't ask of a browser."""
import functools
import http.server
import json
import os
import shutil
import subprocess
import sys
import tempfile
import threading
import time

# The page decodes its own picture, since Python has nothing that reads a PNG.
READ_PNG = """async png => {
  const bytes = Uint8Array.from(atob(png), letter => letter.charCodeAt(0))
  const picture = await createImageBitmap(new Blob([bytes]))
  const pen = new OffscreenCanvas(picture.width, picture.height).getContext("2d")
  pen.drawImage(picture, 0, 0)
  return [...pen.getImageData(0, 0, picture.width, picture.height).data]
}"""

SETTLE = """async () => {
  for (const _ of [1, 2]) await new Promise(requestAnimationFrame)
  for (const animation of document.getAnimations()) animation.finish()
}"""


class QuietFiles(http.server.SimpleHTTPRequestHandler):
    def log_message(self, *_):
        pass


class Chromium:
    def __enter__(self):
        names = [os.environ.get("CHROME"), os.environ.get("CHROME_PATH")]
        names += ["chromium", "chromium-browser", "google-chrome"]
        program = next((name for name in names if name and shutil.which(name)), None)
        if program is None:
            sys.exit("This needs Chromium, on the PATH or at CHROME_PATH.")

        files = functools.partial(QuietFiles, directory=os.environ["SITE"])
        self.server = http.server.ThreadingHTTPServer(("127.0.0.1", 0), files)
        threading.Thread(target=self.server.serve_forever, daemon=True).start()

        # Chromium reads commands from descriptor 3, and answers on 4.
        self.profile = tempfile.TemporaryDirectory(ignore_cleanup_errors=True)
        flags = ["--headless", "--no-sandbox", "--remote-debugging-pipe"]
        self.process = subprocess.Popen(
            ["sh", "-c", 'exec "$@" 3<&0 4>&1 >/dev/null 2>&1', "sh", program, *flags]
            + [f"--user-data-dir={self.profile.name}"],
            stdin=subprocess.PIPE,
            stdout=subprocess.PIPE,
        )
        self.unread, self.calls, self.session = b"", 0, None
        return self

    def __exit__(self, *_):
        self.process.terminate()
        self.process.wait()
        self.profile.cleanup()

    def call(self, method, **params):
        self.calls += 1
        command = {"id": self.calls, "method": method, "params": params}
        if not method.startswith("Target."):
            command["sessionId"] = self.session
        self.process.stdin.write(json.dumps(command).encode() + b"\0")
        self.process.stdin.flush()
        while True:
            while b"\0" not in self.unread:
                more = self.process.stdout.read1()
                assert more, "Chromium has stopped"
                self.unread += more
            message, self.unread = self.unread.split(b"\0", 1)
            reply = json.loads(message)
            if reply.get("id") == self.calls:
                assert "error" not in reply, reply
                return reply["result"]

    def run(self, function, *arguments):
        """Calls a JavaScript function in the page."""
        code = f"({function})(...{json.dumps(arguments)})"
        reply = self.call("Runtime.evaluate", expression=code, awaitPromise=True, returnByValue=True)
        assert "exceptionDetails" not in reply, reply
        return reply["result"].get("value")

    def open(self, address, media):
        """Opens the page at 1280 by 800, in a browser that has nothing saved."""
        context = self.call("Target.createBrowserContext")
        target = self.call("Target.createTarget", url="about:blank", **context)
        self.session = self.call("Target.attachToTarget", flatten=True, **target)["sessionId"]
        screen = {"width": 1280, "height": 800, "deviceScaleFactor": 1, "mobile": False}
        self.call("Emulation.setDeviceMetricsOverride", **screen)
        media = {"prefers-reduced-motion": "reduce", **media}
        features = [{"name": name, "value": value} for name, value in media.items()]
        self.call("Emulation.setEmulatedMedia", features=features)
        self.visit(address)

    def visit(self, address):
        self.call("Page.navigate", url=f"http://127.0.0.1:{self.server.server_port}{address}")

    def wait_for(self, selector):
        deadline = time.monotonic() + 60
        while not self.run("it => document.querySelector(it) != null", selector):
            assert time.monotonic() < deadline, f"{selector} never came"
            time.sleep(0.05)

    def click(self, selector):
        """Clicks with no pointer, so nothing is left hovered."""
        self.wait_for(selector)
        self.run("it => document.querySelector(it).click()", selector)

    def picture(self, selector, margin=0):
        """The rows of (red, green, blue) that show an element, while nothing has the focus."""
        self.wait_for(selector)
        self.run(SETTLE)
        self.run("() => document.activeElement.blur()")
        self.run("it => document.querySelector(it).scrollIntoView({ block: 'center' })", selector)
        self.run(SETTLE)
        place = """it => {
          const box = document.querySelector(it).getBoundingClientRect()
          return [box.left + scrollX, box.top + scrollY, box.width, box.height].map(Math.round)
        }"""
        x, y, width, height = self.run(place, selector)
        width, height = width + 2 * margin, height + 2 * margin
        clip = {"x": x - margin, "y": y - margin, "width": width, "height": height, "scale": 1}
        values = self.run(READ_PNG, self.call("Page.captureScreenshot", clip=clip)["data"])
        pixels = [tuple(values[at : at + 3]) for at in range(0, len(values), 4)]
        return [pixels[at : at + width] for at in range(0, len(pixels), width)]
