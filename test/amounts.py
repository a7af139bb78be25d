#!/usr/bin/env python3
"""Checks that every amount on every screen is whole, on one line and clear of other text.

A page test can only measure elements. This measures the text itself, with amounts.js, so it also
finds an amount in the middle of a sentence, or one that's added later.
"""
import http.server, json, os, pathlib, shutil, subprocess, sys, tempfile, threading, time

POOL_KEY = "tanker-pool"
WIDTHS = [360, 375, 390, 412, 480, 570, 641, 769, 830, 920, 1024, 1280]
SCREENS = ["/", "/compare", "/payouts", "/history", "/history/2026-12-01"]
MEASURE = pathlib.Path(__file__).with_name("amounts.js").read_text()


class Site(http.server.SimpleHTTPRequestHandler):
    def translate_path(self, path):
        file = pathlib.Path(os.environ["SITE"], path.split("?")[0].lstrip("/"))
        return str(file if file.is_file() else pathlib.Path(os.environ["SITE"], "index.html"))

    def log_message(self, *_):
        pass


class Tab:
    """Drives Chromium by its debugging protocol, which it reads from file 3 and writes to file 4."""

    def __init__(self, origin, profile):
        chromium = os.environ.get("CHROME_PATH") or shutil.which("chromium") or "google-chrome"
        flags = ["--headless", "--no-sandbox", "--remote-debugging-pipe", f"--user-data-dir={profile}"]
        self.process = subprocess.Popen(
            ["sh", "-c", 'exec "$@" 3<&0 4>&1 >/dev/null 2>&1', "sh", chromium, *flags],
            stdin=subprocess.PIPE, stdout=subprocess.PIPE,
        )
        self.origin, self.session, self.unread, self.faults = origin, {}, b"", []
        target = self.send("Target.createTarget", url="about:blank")
        self.session = self.send("Target.attachToTarget", flatten=True, **target)
        self.send("Emulation.setEmulatedMedia", features=[{"name": "prefers-reduced-motion", "value": "reduce"}])

    def send(self, method, **params):
        call = {"id": 1, "method": method, "params": params, **self.session}
        self.process.stdin.write(json.dumps(call).encode() + b"\0")
        self.process.stdin.flush()
        while True:
            while b"\0" not in self.unread:
                self.unread += self.process.stdout.read1() or sys.exit("Chromium has stopped")
            text, self.unread = self.unread.split(b"\0", 1)
            if "id" in (reply := json.loads(text)):
                return reply.get("result", {})

    def run(self, script):
        reply = self.send("Runtime.evaluate", expression=script, awaitPromise=True, returnByValue=True)
        assert "exceptionDetails" not in reply, reply
        return reply.get("result", {}).get("value")

    def wait_for(self, condition):
        deadline = time.monotonic() + 60
        while not self.run(f"Boolean({condition})"):
            assert time.monotonic() < deadline, f"still waiting for {condition}"
            time.sleep(0.02)

    def visit(self, address):
        self.run("window.isLeaving = true")
        self.send("Page.navigate", url=self.origin + address)
        self.wait_for("!window.isLeaving && document.querySelector('h1')")

    def click(self, label):
        button = f"[...document.querySelectorAll('button')].find(one => one.innerText.trim() === {label!r})"
        self.wait_for(button)
        self.run(f"{button}.click()")

    def close_period(self):
        self.visit("/payouts")
        self.click("Close period")
        self.click("Close the period")
        self.wait_for("!document.querySelector('dialog[open]')")

    def edit_pool(self, statements):
        self.run(f"""{{
            const pool = JSON.parse(localStorage["{POOL_KEY}"]); {statements}
            localStorage["{POOL_KEY}"] = JSON.stringify(pool)
        }}""")

    def check(self, address, button=None):
        self.visit(address)
        if button:
            self.click(button)
            self.wait_for("document.querySelector('dialog[open]')")

        for width in WIDTHS:
            self.send("Emulation.setDeviceMetricsOverride", width=width, height=900, deviceScaleFactor=1, mobile=False)
            self.run("new Promise(done => requestAnimationFrame(() => requestAnimationFrame(done)))")
            count, faults = self.run(f"({MEASURE})()")
            assert count > 0, f"{address} shows no amounts"
            self.faults += [f"{address} {button or ''} at {width}: {fault}" for fault in faults]


def check_screens(tab, language, dollar):
    tab.send("Emulation.setUserAgentOverride", userAgent="Chrome", acceptLanguage=language)
    tab.send("Emulation.setLocaleOverride", locale=language)
    tab.send("Storage.clearDataForOrigin", origin=tab.origin, storageTypes="local_storage")
    tab.close_period()
    tab.wait_for(f"document.querySelector('.stats dd').innerText === '{dollar}0.00'")
    tab.edit_pool("pool.closed[0].earnings = -987654321.98; pool.earnings = 999999999.99")
    for address in SCREENS:
        tab.check(address)

    # One owner has nearly all of the widest loss, and each voyage has the largest figures.
    tab.close_period()
    tab.edit_pool("""
        pool.earnings = -999999999.99
        for (const [id, ship] of pool.ships) if (id > 0) ship.owner = "Okafor International Tanker Holdings"
        for (const [, ship] of pool.ships) ship.particulars.capacity = 600000
        pool.ships[0][1].name += " of the Seven Seas"
        for (const [, voyage] of pool.voyages) Object.assign(voyage, { parcel: 600000, freight_rate: 500, dues: 1e7 })
    """)
    for address in ["/", "/payouts", "/voyages", "/voyages?voyage=5"]:
        tab.check(address)

    tab.check("/payouts", "Close period")
    tab.close_period()
    for address in ["/history", "/history/2027-01-01", "/history/2027-02-01"]:
        tab.check(address)

    tab.check("/history/2027-02-01", "Correct earnings")


with tempfile.TemporaryDirectory(ignore_cleanup_errors=True) as profile:
    server = http.server.ThreadingHTTPServer(("127.0.0.1", 0), Site)
    threading.Thread(target=server.serve_forever, daemon=True).start()
    tab = Tab(f"http://127.0.0.1:{server.server_port}", profile)
    try:
        check_screens(tab, "en-US", "$")
        check_screens(tab, "en-GB", "US$")
    finally:
        tab.process.terminate()
        tab.process.wait()

sys.exit("\n".join([*tab.faults, f"{len(tab.faults)} faults"]) if tab.faults else 0)
