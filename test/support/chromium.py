"""Opens the built site in Chromium, for the checks that need its pixels. Page tests can't read those."""
import contextlib
import fcntl
import functools
import http.server
import json
import os
import shutil
import subprocess
import tempfile
import threading
import time


class QuietHandler(http.server.SimpleHTTPRequestHandler):
    def log_message(self, *_):
        pass


class Tab:
    """Speaks the DevTools protocol, over the two pipes that Chromium was started with."""

    def __init__(self, commands, replies):
        self.commands, self.replies = commands, replies
        self.unread, self.calls, self.session = b"", 0, {}
        target = self.call("Target.createTarget", url="about:blank")
        self.session = self.call("Target.attachToTarget", flatten=True, **target)

    def call(self, method, **params):
        self.calls += 1
        message = {"id": self.calls, "method": method, "params": params, **self.session}
        self.commands.write(json.dumps(message).encode() + b"\0")
        self.commands.flush()
        while True:
            while b"\0" not in self.unread:
                more = self.replies.read1()
                assert more, "Chromium has gone"
                self.unread += more
            line, self.unread = self.unread.split(b"\0", 1)
            reply = json.loads(line)
            if reply.get("id") == self.calls:
                assert "error" not in reply, reply
                return reply["result"]

    def run(self, function, *arguments):
        """Calls a JavaScript function in the page, and returns its result."""
        expression = f"({function})(...{json.dumps(arguments)})"
        reply = self.call("Runtime.evaluate", expression=expression, returnByValue=True, awaitPromise=True)
        assert "exceptionDetails" not in reply, reply
        return reply["result"].get("value")

    def wait_for(self, selector):
        deadline = time.monotonic() + 60
        while not self.run("selector => !!document.querySelector(selector)", selector):
            assert time.monotonic() < deadline, f"nothing matches {selector}"
            time.sleep(0.05)


@contextlib.contextmanager
def open_site():
    program = os.environ.get("CHROME_PATH") or os.environ.get("CHROME") or shutil.which("chromium")
    assert program, "put chromium on PATH, or name it in CHROME_PATH"
    handler = functools.partial(QuietHandler, directory=os.environ["SITE"])
    server = http.server.ThreadingHTTPServer(("127.0.0.1", 0), handler)
    threading.Thread(target=server.serve_forever, daemon=True).start()

    # Chromium reads commands from descriptor 3, and writes replies to 4.
    (its_input, commands), (replies, its_output) = os.pipe(), os.pipe()

    def connect_pipes():
        spares = [fcntl.fcntl(end, fcntl.F_DUPFD, 10) for end in (its_input, its_output)]
        for number, spare in enumerate(spares, 3):
            os.dup2(spare, number)

    with tempfile.TemporaryDirectory(ignore_cleanup_errors=True) as profile:
        flags = ["--headless", "--no-sandbox", "--remote-debugging-pipe", f"--user-data-dir={profile}"]
        browser = subprocess.Popen(
            [program, *flags], preexec_fn=connect_pipes, close_fds=False, stderr=subprocess.DEVNULL
        )
        os.close(its_input)
        os.close(its_output)
        try:
            tab = Tab(open(commands, "wb"), open(replies, "rb"))
            tab.call("Page.navigate", url=f"http://127.0.0.1:{server.server_port}/")
            yield tab
        finally:
            browser.terminate()
            browser.wait()
