"""Opens the built site in Chromium, for what Stet's test tabs can't set up."""
import base64
import functools
import http.server
import json
import os
import shutil
import subprocess
import sys
import tempfile
import threading
import time


class QuietHandler(http.server.SimpleHTTPRequestHandler):
    def log_message(self, *_):
        pass


class Tab:
    def __enter__(self):
        program = os.environ.get("CHROME_PATH") or shutil.which("chromium")
        if not program:
            with open(os.environ["SKIP_FILE"], "w") as reason:
                reason.write("There's no Chromium.")
            sys.exit()

        handler = functools.partial(QuietHandler, directory=os.environ["SITE"])
        server = http.server.ThreadingHTTPServer(("127.0.0.1", 0), handler)
        threading.Thread(target=server.serve_forever, daemon=True).start()
        self.address = f"http://127.0.0.1:{server.server_port}/"
        self.profile = tempfile.mkdtemp()

        # Chromium takes its commands on descriptor 3, and answers on 4. Its sandbox won't start
        # in a container, and it only loads this site.
        self.browser = subprocess.Popen(
            ["sh", "-c", 'exec "$0" "$@" 3<&0 4>&1 </dev/null >/dev/null 2>&1', program,
             "--headless", "--no-sandbox", "--remote-debugging-pipe",
             f"--user-data-dir={self.profile}"],
            stdin=subprocess.PIPE, stdout=subprocess.PIPE)
        self.unread, self.session = b"", {}
        target = self.send("Target.createTarget", url="about:blank")
        self.session = self.send("Target.attachToTarget", **target, flatten=True)
        self.send("Emulation.setEmulatedMedia",
                  features=[dict(name="prefers-reduced-motion", value="reduce")])
        return self

    def __exit__(self, *_):
        self.browser.terminate()
        self.browser.wait()
        shutil.rmtree(self.profile, ignore_errors=True)

    def send(self, method, **params):
        command = dict(id=1, method=method, params=params, **self.session)
        self.browser.stdin.write(json.dumps(command).encode() + b"\0")
        self.browser.stdin.flush()
        while True:
            chunks = [self.unread]
            while b"\0" not in chunks[-1]:
                chunks.append(self.browser.stdout.read1())
                assert chunks[-1], "Chromium has gone"
            message, self.unread = b"".join(chunks).split(b"\0", 1)
            reply = json.loads(message)
            if "id" in reply:
                assert "result" in reply, reply
                return reply["result"]

    def call(self, function, *arguments):
        """Calls a JavaScript function in the page."""
        reply = self.send("Runtime.evaluate", returnByValue=True,
                          expression=f"({function})(...{json.dumps(arguments)})")
        assert "exceptionDetails" not in reply, reply
        return reply["result"].get("value")

    def visit(self, path):
        self.send("Page.navigate", url=self.address + path)

    def resume(self, saved):
        self.visit("icon.svg")
        self.call("text => sessionStorage.setItem('evening', text)", json.dumps(saved))
        self.visit("")
        deadline = time.monotonic() + 30
        while not self.call("() => document.querySelector('#turn') != null"):
            assert time.monotonic() < deadline, "the page didn't start"
            time.sleep(0.02)
        said = self.call("() => JSON.parse(sessionStorage.evening).said")
        assert said == saved["said"], f"the page turned down the save: {saved}"

    def resize(self, width, text_size):
        """The text's size is the one in the browser's settings."""
        self.send("Emulation.setDeviceMetricsOverride",
                  width=width, height=800, deviceScaleFactor=1, mobile=False)
        self.send("Page.setFontSizes", fontSizes=dict(standard=text_size))
        in_use = self.call("() => getComputedStyle(document.documentElement).fontSize")
        assert in_use == f"{text_size}px"

    def print(self, inches):
        """Returns the page as a PDF, with its backgrounds."""
        reply = self.send("Page.printToPDF", paperWidth=inches[0], paperHeight=inches[1],
                          printBackground=True)
        return base64.b64decode(reply["data"])
