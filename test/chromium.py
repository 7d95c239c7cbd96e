"""Opens the built site in Chromium, for the few checks that a Stet page test can't make."""
import contextlib
import fcntl
import functools
import http.server
import json
import os
import shutil
import subprocess
import sys
import tempfile
import threading
import time


class Tab:
    def __init__(self, commands, replies, address):
        self.commands, self.replies, self.address = commands, replies, address
        self.unread, self.sent, self.session = b"", 0, {}
        target = self.call("Target.createTarget", url="about:blank")
        self.session = self.call("Target.attachToTarget", flatten=True, **target)
        self.call("Page.enable")

    def call(self, method, **params):
        self.sent += 1
        command = {"id": self.sent, "method": method, "params": params, **self.session}
        self.commands.write(json.dumps(command).encode() + b"\0")
        self.commands.flush()
        while True:
            while b"\0" not in self.unread:
                more = self.replies.read1()
                assert more, "Chromium has gone"
                self.unread += more
            message, self.unread = self.unread.split(b"\0", 1)
            reply = json.loads(message)
            if reply.get("id") == self.sent:
                assert "result" in reply, reply
                return reply["result"]

    def run(self, script):
        reply = self.call("Runtime.evaluate", expression=script, returnByValue=True)
        assert "exceptionDetails" not in reply, reply
        return reply["result"].get("value")

    def wait_until(self, script):
        deadline = time.monotonic() + 120
        while not self.run(f"Boolean({script})"):
            assert time.monotonic() < deadline, f"never true: {script}"
            time.sleep(0.05)

    def wait_for_disk(self):
        """The page asks before it's closed, for as long as it has something to save."""
        self.wait_until("dispatchEvent(new Event('beforeunload', { cancelable: true }))")

    def visit(self, first_script=""):
        """Loads the page, with `first_script` run before any of the page's own."""
        added = self.call("Page.addScriptToEvaluateOnNewDocument", source=first_script)
        self.call("Page.navigate", url=self.address)
        self.wait_until("document.querySelector('.timeline')")
        self.call("Page.removeScriptToEvaluateOnNewDocument", **added)

    def texts(self, selector):
        """Gives the text of each match as it's laid out, so CSS that hides spaces shows here."""
        return self.run(f"[...document.querySelectorAll({selector!r})].map(it => it.innerText)")

    def click(self, selector):
        match = f"document.querySelector({selector!r})"
        self.wait_until(f"{match} && !{match}.disabled")
        self.run(f"{match}.dispatchEvent(new MouseEvent('click', {{ bubbles: true }}))")

    def paste(self, text):
        self.click(".masthead .primary")
        self.wait_until("document.querySelector('textarea')")
        self.run(f"""{{
          const field = document.querySelector('textarea')
          field.value = {json.dumps(text)}
          field.dispatchEvent(new InputEvent('input', {{ bubbles: true }}))
        }}""")
        self.click(".paste .primary")
        self.wait_until("!document.querySelector('.paste')")

    def save_subject(self, names):
        """Adds names to those in the open form, and saves it."""
        self.wait_until("document.activeElement.id == 'subject-names'")
        self.call("Input.insertText", text=names + ",")
        self.click(".subject-form .primary")
        self.wait_until("!document.querySelector('.subject-form')")

    def make_subject(self, names):
        self.click("[role=tab]:nth-of-type(2)")
        self.click(".new-subject")
        self.save_subject(names)

    def change_year(self, year):
        """Moves the open entry to the same day of another year."""
        self.click(".reader footer button:last-of-type")
        self.wait_until("document.querySelector('.date-form')?.open")
        self.run("document.querySelector('.date-form label:last-child input').select()")
        self.call("Input.insertText", text=str(year))
        self.click(".date-form .primary")
        self.wait_until("!document.querySelector('.reader')")


class QuietHandler(http.server.SimpleHTTPRequestHandler):
    def log_message(self, *_):
        pass


def find_chromium():
    names = [os.environ.get("CHROME"), os.environ.get("CHROME_PATH")]
    for name in names + ["chromium", "chromium-browser", "google-chrome"]:
        if name and shutil.which(name):
            return name
    sys.exit("These tests need Chromium, on PATH or in CHROME_PATH.")


@contextlib.contextmanager
def open_tab():
    """Gives a blank tab in a browser that has nothing stored."""
    handler = functools.partial(QuietHandler, directory=os.environ["SITE"])
    with (
        http.server.ThreadingHTTPServer(("127.0.0.1", 0), handler) as server,
        tempfile.TemporaryDirectory(ignore_cleanup_errors=True) as profile,
    ):
        threading.Thread(target=server.serve_forever, daemon=True).start()
        (its_input, commands), (replies, its_output) = os.pipe(), os.pipe()

        # Chromium reads commands from descriptor 3, and replies on 4.
        def connect():
            ends = [fcntl.fcntl(end, fcntl.F_DUPFD_CLOEXEC, 5) for end in (its_input, its_output)]
            os.dup2(ends[0], 3)
            os.dup2(ends[1], 4)

        flags = ["--headless", "--remote-debugging-pipe", f"--user-data-dir={profile}"]
        flags += ["--window-size=1280,800", "--disable-background-networking"]
        if os.geteuid() == 0:
            flags.append("--no-sandbox")  # It won't start as root otherwise.
        browser = subprocess.Popen(
            [find_chromium(), *flags], preexec_fn=connect, close_fds=False, stderr=subprocess.DEVNULL
        )
        os.close(its_input)
        os.close(its_output)
        try:
            yield Tab(open(commands, "wb"), open(replies, "rb"), f"http://127.0.0.1:{server.server_port}/")
        finally:
            browser.terminate()
            browser.wait()
            server.shutdown()


def expect_equal(actual, expected):
    assert actual == expected, f"\n  actual: {actual!r}\nexpected: {expected!r}"
