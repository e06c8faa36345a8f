"""Drives the built page in Chromium, for the scripts that read the screen's pixels."""
import contextlib, functools, http.server, itertools, json, os
import subprocess, sys, tempfile, threading, time

CLICK = "new PointerEvent('click', { bubbles: true })"

SETTLE = """(async () => {
  for (const _ of [1, 2]) await new Promise(requestAnimationFrame);
  const ending = document.getAnimations().filter(each => each.effect.getTiming().iterations < Infinity);
  await Promise.allSettled(ending.map(animation => animation.finished));
})()"""

# Turns screenshots, which are PNGs in base64, into a list of ImageData.
DECODE = """(pictures => Promise.all(pictures.map(async text => {
  const image = await createImageBitmap(new Blob([Uint8Array.from(atob(text), c => c.charCodeAt())]));
  const context = new OffscreenCanvas(image.width, image.height).getContext("2d");
  context.drawImage(image, 0, 0);
  return context.getImageData(0, 0, image.width, image.height);
})))"""


class QuietHandler(http.server.SimpleHTTPRequestHandler):
    def log_message(self, *_):
        pass


class Tab:
    """Drives Chromium through its debugging pipe."""

    def __init__(self, chromium):
        self.chromium, self.ids, self.session = chromium, itertools.count(1), {}
        self.unread = b""
        target = self.call("Target.createTarget", url="about:blank")
        self.session = self.call("Target.attachToTarget", flatten=True, **target)

    def call(self, method, **params):
        request = {"id": next(self.ids), "method": method, "params": params, **self.session}
        self.chromium.stdin.write(json.dumps(request).encode() + b"\0")
        self.chromium.stdin.flush()
        while True:
            while b"\0" not in self.unread:
                self.unread += self.chromium.stdout.read1() or sys.exit("Chromium has gone")
            message, _, self.unread = self.unread.partition(b"\0")
            reply = json.loads(message)
            if reply.get("id") == request["id"]:
                assert "error" not in reply and "exceptionDetails" not in reply["result"], reply
                return reply["result"]

    def run(self, code):
        reply = self.call("Runtime.evaluate", expression=code, awaitPromise=True, returnByValue=True)
        return reply["result"].get("value")

    def run_on_pixels(self, function, pictures, *arguments):
        """Calls a JavaScript function with the ImageData of each screenshot, and then the arguments."""
        decoded = f"{DECODE}({json.dumps(pictures)})"
        return self.run(f"{decoded}.then(images => {function}(...images, ...{json.dumps(arguments)}))")

    def wait_for(self, selector):
        for _ in range(600):
            if self.run(f"!!document.querySelector({selector!r})"):
                return
            time.sleep(0.1)
        sys.exit(f"{selector} never appeared")

    def click(self, selector):
        self.wait_for(selector)
        self.run(f"document.querySelector({selector!r}).dispatchEvent({CLICK})")

    def press_strip(self, made):
        self.click(".order .primary")
        self.wait_for(made)
        self.wait_for(".order .primary:not(.waiting)")

    def pencil_from(self, first_place, figures):
        for place, figure in enumerate(figures, first_place):
            self.click(f".place:nth-of-type({place})")
            self.click(f'[aria-label="Pencil in a {figure}"]')
            self.wait_for("body:not(:has(dialog[open]))")


@contextlib.contextmanager
def open_page():
    handler = functools.partial(QuietHandler, directory=os.environ["SITE"])
    server = http.server.ThreadingHTTPServer(("127.0.0.1", 0), handler)
    threading.Thread(target=server.serve_forever, daemon=True).start()
    with tempfile.TemporaryDirectory(ignore_cleanup_errors=True) as profile:
        command = [os.environ.get("CHROME_PATH") or "chromium", "--headless", "--remote-debugging-pipe"]
        command += [f"--user-data-dir={profile}", "--window-size=1280,1100"]
        # Chromium won't start as root with its own sandbox.
        command += ["--no-sandbox"] if os.geteuid() == 0 else []
        piped = ["sh", "-c", 'exec "$@" 3<&0 4>&1 >/dev/null 2>&1', "sh", *command]
        with subprocess.Popen(piped, stdin=subprocess.PIPE, stdout=subprocess.PIPE) as chromium:
            try:
                tab = Tab(chromium)
                tab.call("Emulation.setFocusEmulationEnabled", enabled=True)
                tab.call("Page.navigate", url=f"http://127.0.0.1:{server.server_port}/")
                tab.wait_for("#wheel")
                yield tab
            finally:
                chromium.terminate()
