"""Serves the built page on the loopback address, and drives it in a real Chromium."""
import contextlib
import functools
import http.server
import json
import os
import subprocess
import tempfile
import threading


class QuietHandler(http.server.SimpleHTTPRequestHandler):
    def log_message(self, *_):
        pass


class Tab:
    """Speaks the DevTools protocol over Chromium's standard input and output."""

    def __init__(self, process):
        self.process, self.unread, self.count, self.session = process, b"", 0, {}
        target = self.call("Target.createTarget", url="about:blank")
        self.session = self.call("Target.attachToTarget", flatten=True, **target)
        self.call("Page.enable")

    def call(self, method, **params):
        self.count += 1
        request = {"id": self.count, "method": method, "params": params, **self.session}
        self.process.stdin.write(json.dumps(request).encode() + b"\0")
        while True:
            reply = self.next_message()
            if reply.get("id") == self.count:
                return reply["result"]

    def wait_for_event(self, method):
        while self.next_message().get("method") != method:
            pass

    def next_message(self):
        while b"\0" not in self.unread:
            more = self.process.stdout.read(65536)
            assert more, "Chromium has gone"
            self.unread += more
        message, self.unread = self.unread.split(b"\0", 1)
        return json.loads(message)

    def run(self, script):
        reply = self.call("Runtime.evaluate", expression=script, awaitPromise=True,
                          returnByValue=True, userGesture=True)
        assert "exceptionDetails" not in reply, reply
        return reply["result"].get("value")


@contextlib.contextmanager
def open_site(folder, first_script):
    handler = functools.partial(QuietHandler, directory=folder)
    server = http.server.ThreadingHTTPServer(("127.0.0.1", 0), handler)
    threading.Thread(target=server.serve_forever, daemon=True).start()
    with tempfile.TemporaryDirectory(ignore_cleanup_errors=True) as profile:
        command = ["timeout", "300", os.environ.get("CHROME_PATH", "chromium"), "--headless",
                   "--no-sandbox", "--remote-debugging-pipe", "--window-size=1440,1000",
                   f"--user-data-dir={profile}"]
        process = subprocess.Popen(["sh", "-c", 'exec "$@" 3<&0 4>&1 >/dev/null 2>&1', "sh", *command],
                                   stdin=subprocess.PIPE, stdout=subprocess.PIPE, bufsize=0)
        try:
            tab = Tab(process)
            tab.call("Page.addScriptToEvaluateOnNewDocument", source=first_script)
            tab.call("Page.navigate", url=f"http://127.0.0.1:{server.server_port}/")
            yield tab
        finally:
            process.terminate()
            process.wait()
            server.shutdown()
