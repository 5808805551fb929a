"""Drives the built site in Chromium, for what a page test can't set up. It isn't a test itself."""
import contextlib, functools, http.server, json, os, subprocess, tempfile, threading, time


class QuietHandler(http.server.SimpleHTTPRequestHandler):
    def log_message(self, *_):
        pass


class Tab:
    def __init__(self, browser, address):
        self.browser, self.address = browser, address
        self.last_id, self.unread, self.session = 0, b"", {}
        target = self.send("Target.createTarget", url="about:blank")
        self.session = self.send("Target.attachToTarget", flatten=True, **target)

    def send(self, method, **params):
        """Runs one command of the DevTools protocol, and returns its result."""
        self.last_id += 1
        request = {"id": self.last_id, "method": method, "params": params, **self.session}
        self.browser.stdin.write(json.dumps(request).encode() + b"\0")
        self.browser.stdin.flush()
        while True:
            while b"\0" not in self.unread:
                more = self.browser.stdout.read1()
                assert more, "Chromium has stopped"
                self.unread += more
            message, self.unread = self.unread.split(b"\0", 1)
            reply = json.loads(message)
            if reply.get("id") == self.last_id:
                assert "error" not in reply, reply
                return reply["result"]

    def run(self, script):
        reply = self.send("Runtime.evaluate", expression=script, returnByValue=True, awaitPromise=True)
        assert "exceptionDetails" not in reply, reply
        return reply["result"].get("value")

    def wait_until(self, condition):
        deadline = time.monotonic() + 60
        while not self.run(f"Boolean({condition})"):
            assert time.monotonic() < deadline, f"never true: {condition}"
            time.sleep(0.05)

    def settle(self):
        self.run("new Promise(done => requestAnimationFrame(() => requestAnimationFrame(done)))")

    def open_example(self):
        self.send("Storage.clearDataForOrigin", origin=self.address, storageTypes="local_storage")
        self.run("window.isOldPage = true")
        self.send("Page.navigate", url=self.address)
        self.wait_until("!window.isOldPage && document.querySelector('.what-if .power')")

    def enter(self, selector, text):
        self.run(f"{element(selector)}.focus(); document.activeElement.select()")
        self.send("Input.insertText", text=text)
        self.run("document.activeElement.blur()")
        self.settle()


def element(selector):
    return f"document.querySelector({json.dumps(selector)})"


@contextlib.contextmanager
def open_tab(width, height, is_phone=False):
    handler = functools.partial(QuietHandler, directory=os.environ["SITE"])
    server = http.server.ThreadingHTTPServer(("127.0.0.1", 0), handler)
    threading.Thread(target=server.serve_forever, daemon=True).start()
    with tempfile.TemporaryDirectory(ignore_cleanup_errors=True) as profile:
        # Chromium takes commands on descriptor 3, answers on 4, and quits when 3 is closed.
        shell = ["sh", "-c", 'exec "$@" 3<&0 4>&1 </dev/null >/dev/null 2>&1', "sh"]
        flags = ["--headless", "--remote-debugging-pipe", f"--user-data-dir={profile}"]
        if os.geteuid() == 0:
            flags.append("--no-sandbox")  # Chromium's own sandbox can't be used by root.
        command = shell + [os.environ.get("CHROME_PATH") or "chromium"] + flags
        with subprocess.Popen(command, stdin=subprocess.PIPE, stdout=subprocess.PIPE) as browser:
            tab = Tab(browser, f"http://127.0.0.1:{server.server_port}")
            size = {"width": width, "height": height, "deviceScaleFactor": 1}
            tab.send("Emulation.setDeviceMetricsOverride", mobile=is_phone, **size)
            tab.send("Emulation.setTouchEmulationEnabled", enabled=is_phone)
            tab.send("Emulation.setFocusEmulationEnabled", enabled=True)
            yield tab
