#!/usr/bin/env python3
"""Opens the marking screen in Chromium on a phone, brings up each kind of notice, and checks that
nothing on the screen has a light background, in light mode or in dark. A scene can't read colors."""
import itertools, json, os, shutil, subprocess, sys, tempfile, time
from built_server import call, set_up, while_serving

# A pressed verdict is meant to stand out. A canvas turns any CSS color into red, green and blue.
FIND_LIGHT = """(() => {
  const pen = new OffscreenCanvas(1, 1).getContext("2d");
  return [...document.querySelectorAll("html, body, body *:not([aria-pressed=true])")].filter(element => {
    pen.clearRect(0, 0, 1, 1);
    pen.fillStyle = getComputedStyle(element).backgroundColor;
    pen.fillRect(0, 0, 1, 1);
    const [red, green, blue, opacity] = pen.getImageData(0, 0, 1, 1).data;
    return element.checkVisibility() && (red + green + blue) / 3 * opacity / 255 > 128;
  }).map(element => element.cloneNode().outerHTML);
})()"""


class Phone:
    """One tab, driven by the DevTools protocol. Chromium reads that from file 3, and answers on 4."""

    def __init__(self, chromium, profile):
        options = ["--headless", "--no-sandbox", "--remote-debugging-pipe", f"--user-data-dir={profile}"]
        self.process = subprocess.Popen(["sh", "-c", 'exec "$@" 3<&0 4>&1 >/dev/null 2>&1', "sh", chromium, *options],
                                        stdin=subprocess.PIPE, stdout=subprocess.PIPE)
        self.ids, self.session = itertools.count(1), {}
        target = self.send("Target.createTarget", url="about:blank")
        self.session = self.send("Target.attachToTarget", flatten=True, **target)

    def send(self, method, **params):
        asked = next(self.ids)
        self.process.stdin.write(json.dumps({"id": asked, "method": method, "params": params} | self.session).encode() + b"\0")
        self.process.stdin.flush()
        while True:
            text = b"".join(iter(lambda: self.process.stdout.read(1) or b"\0", b"\0"))
            reply = json.loads(text)
            if reply.get("id") == asked:
                assert "error" not in reply, reply
                return reply["result"]

    def evaluate(self, code):
        return self.send("Runtime.evaluate", expression=code, returnByValue=True)["result"].get("value")

    def wait_for(self, code):
        for _ in range(600):
            if self.evaluate(f"Boolean({code})"):
                return
            time.sleep(0.1)
        raise SystemExit(f"never saw {code}")

    def click(self, selector):
        self.wait_for(f"document.querySelector('{selector}')")
        self.evaluate(f"document.querySelector('{selector}').click()")

    def expect_dark(self, selector):
        self.wait_for(f"document.querySelector('{selector}')")
        for scheme in ["light", "dark"]:
            self.send("Emulation.setEmulatedMedia", features=[{"name": "prefers-color-scheme", "value": scheme}])
            light = self.evaluate(FIND_LIGHT)
            assert light == [], (selector, scheme, light)


def watch(phone, cookie):
    play, sections, moments = set_up(cookie, 3)
    call(cookie, "run_through/call", play_id=play, moment_id=moments[0])
    for name, _, value in (pair.partition("=") for pair in cookie.split("; ")):
        phone.send("Network.setCookie", name=name, value=value, url=os.environ["URL"], path="/",
                   secure=name.startswith("__"))
    phone.send("Emulation.setDeviceMetricsOverride", width=390, height=800, deviceScaleFactor=1, mobile=True)
    phone.send("Network.enable")
    phone.send("Page.navigate", url=f"{os.environ['URL']}/plays/{play}/watch/{sections[0]}")
    phone.wait_for("Object.keys(localStorage).some(key => key.includes('sat in'))")  # The script has come.

    def set_offline(is_offline):
        phone.send("Network.emulateNetworkConditions", offline=is_offline, latency=0,
                   downloadThroughput=-1, uploadThroughput=-1)

    # A restaging overtakes her tap, which is then refused.
    set_offline(True)
    phone.click(".verdicts .tone-blocked")
    phone.expect_dark("#notices p")
    call(cookie, "restaging/restage", play_id=play, id=moments[0], seen=1, spot="left", change="")
    set_offline(False)
    phone.expect_dark(".lost-taps")

    phone.click(".mark-rest")
    phone.expect_dark("dialog .alert")
    phone.wait_for("!document.querySelector('#notices p')")
    set_offline(True)
    phone.click("dialog .primary")
    phone.expect_dark("#notices p")
    set_offline(False)
    phone.expect_dark(".toast")

    # Her session ends.
    phone.send("Network.clearBrowserCookies")
    phone.click(".verdicts .tone-blocked")
    phone.expect_dark(".sign-in-again")


chromium = next(filter(None, map(shutil.which, ["chromium", "chromium-browser", "google-chrome"])), None)
if chromium is None:
    with open(os.environ["SKIP_FILE"], "w") as reason:
        reason.write("there's no Chromium")
    sys.exit()

with tempfile.TemporaryDirectory() as folder, tempfile.TemporaryDirectory(ignore_cleanup_errors=True) as profile:
    phone = Phone(chromium, profile)
    try:
        while_serving(folder, lambda cookie: watch(phone, cookie))
    finally:
        phone.process.terminate()
        phone.process.wait()
