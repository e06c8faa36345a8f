#!/usr/bin/env python3
"""Checks that the keyboard's focus can be seen. A page test can't read the screen's pixels."""
import contextlib, functools, http.server, itertools, json, os
import subprocess, sys, tempfile, threading, time

# A ring round the smallest control has about 200 pixels.
LEAST_PIXELS = 100

CLICK = "new PointerEvent('click', { bubbles: true })"

SETTLE = """(async () => {
  for (const _ of [1, 2]) await new Promise(requestAnimationFrame);
  await Promise.allSettled(document.getAnimations().map(animation => animation.finished));
})()"""

COUNT_CHANGED_PIXELS = """(async pictures => {
  const [one, other] = await Promise.all(pictures.map(async text => {
    const image = await createImageBitmap(new Blob([Uint8Array.from(atob(text), c => c.charCodeAt())]));
    const context = new OffscreenCanvas(image.width, image.height).getContext("2d");
    context.drawImage(image, 0, 0);
    return context.getImageData(0, 0, image.width, image.height).data;
  }));
  let changed = 0;
  for (let at = 0; at < one.length; at += 4)
    changed += [0, 1, 2].some(color => Math.abs(one[at + color] - other[at + color]) > 60);
  return changed;
})"""


class QuietHandler(http.server.SimpleHTTPRequestHandler):
    def log_message(self, *_):
        pass


class Tab:
    """Drives Chromium through its debugging pipe."""

    def __init__(self, chromium):
        self.chromium, self.ids, self.session = chromium, itertools.count(1), {}
        target = self.call("Target.createTarget", url="about:blank")
        self.session = self.call("Target.attachToTarget", flatten=True, **target)

    def call(self, method, **params):
        request = {"id": next(self.ids), "method": method, "params": params, **self.session}
        self.chromium.stdin.write(json.dumps(request).encode() + b"\0")
        self.chromium.stdin.flush()
        while True:
            reply = json.loads(b"".join(iter(lambda: self.chromium.stdout.read(1) or b"\0", b"\0")))
            if reply.get("id") == request["id"]:
                assert "error" not in reply and "exceptionDetails" not in reply["result"], reply
                return reply["result"]

    def run(self, code):
        reply = self.call("Runtime.evaluate", expression=code, awaitPromise=True, returnByValue=True)
        return reply["result"].get("value")

    def wait_for(self, selector):
        for _ in range(600):
            if self.run(f"!!document.querySelector({selector!r})"):
                return
            time.sleep(0.1)
        sys.exit(f"{selector} never appeared")

    def focus_shows(self, element):
        box = self.run(f"{element}.getBoundingClientRect().toJSON()")
        clip = dict(x=box["x"] - 8, y=box["y"] - 8, width=box["width"] + 16, height=box["height"] + 16)
        pictures = []
        for step in ["focus({ focusVisible: true })", "blur()"]:
            self.run(f"{element}.{step}; {SETTLE}")
            pictures.append(self.call("Page.captureScreenshot", clip={**clip, "scale": 1})["data"])
        return self.run(f"{COUNT_CHANGED_PIXELS}({json.dumps(pictures)})") >= LEAST_PIXELS


@contextlib.contextmanager
def open_page():
    handler = functools.partial(QuietHandler, directory=os.environ["SITE"])
    server = http.server.ThreadingHTTPServer(("127.0.0.1", 0), handler)
    threading.Thread(target=server.serve_forever, daemon=True).start()
    with tempfile.TemporaryDirectory(ignore_cleanup_errors=True) as profile:
        command = [os.environ.get("CHROME_PATH") or "chromium", "--headless", "--remote-debugging-pipe"]
        command += [f"--user-data-dir={profile}", "--window-size=1280,1100"]
        # Chromium won't start as root with its own sandbox.
        command += ["--no-sandbox"] if os.geteuid() == 0 else []
        piped = ["sh", "-c", 'exec "$@" 3<&0 4>&1 >/dev/null 2>&1', "sh", *command]
        with subprocess.Popen(piped, stdin=subprocess.PIPE, stdout=subprocess.PIPE) as chromium:
            try:
                tab = Tab(chromium)
                tab.call("Emulation.setFocusEmulationEnabled", enabled=True)
                tab.call("Page.navigate", url=f"http://127.0.0.1:{server.server_port}/")
                tab.wait_for("#wheel")
                yield tab
            finally:
                chromium.terminate()


with open_page() as tab:
    # The first strip goes on the wheel, and the second in the tray.
    for made in [".strip", ".loose"]:
        tab.run("document.querySelector('.order .primary').click()")
        tab.wait_for(made)
        tab.wait_for(".order .primary:not(.waiting)")

    # A sketch brings two more buttons.
    for place, figure in enumerate(["goat", "crane", "drummer", "goat"], 3):
        tab.run(f"document.querySelector('.place:nth-of-type({place})').dispatchEvent({CLICK})")
        choice = f'[aria-label="Pencil in a {figure}"]'
        tab.wait_for(choice)
        tab.run(f"document.querySelector({choice!r}).click()")
        tab.wait_for("body:not(:has(dialog[open]))")
    tab.run("document.querySelector('#sketch-ring').click()")
    tab.wait_for("#sketch-1")

    selector = "button:enabled:not([tabindex='-1']), [tabindex='0']"
    controls = f"[...document.querySelectorAll({selector!r})]"
    names = tab.run(f"{controls}.map(control => control.ariaLabel ?? control.textContent)")
    assert len(names) >= 24, names
    hidden = [name for at, name in enumerate(names) if not tab.focus_shows(f"{controls}[{at}]")]
    if hidden:
        sys.exit(f"The focus doesn't show on: {'; '.join(hidden)}")
