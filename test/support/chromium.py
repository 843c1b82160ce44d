"""Drives the built page in a real Chromium, over its debugging pipe. A script begins with open_page."""
import contextlib
import functools
import http.server
import json
import os
import pathlib
import shutil
import subprocess
import sys
import tempfile
import threading
import time


def find_browser():
    names = [os.environ.get("CHROME_PATH"), "chromium", "chromium-browser", "google-chrome"]
    return next((path for name in names if name and (path := shutil.which(name))), None)


class QuietHandler(http.server.SimpleHTTPRequestHandler):
    def log_message(self, *_):
        pass


class Page:
    def __init__(self, process, address, folder):
        self.folder = folder
        self.process, self.unread, self.last_id, self.session = process, b"", 0, {}
        target = self.call("Target.createTarget", url=address)["targetId"]
        self.session = self.call("Target.attachToTarget", targetId=target, flatten=True)

    def call(self, method, **params):
        self.last_id += 1
        request = {"id": self.last_id, "method": method, "params": params, **self.session}
        self.process.stdin.write(json.dumps(request).encode() + b"\0")
        self.process.stdin.flush()
        while (reply := self.next_message()).get("id") != self.last_id:
            pass
        assert "result" in reply, reply
        return reply["result"]

    def next_message(self):
        while b"\0" not in self.unread:
            more = self.process.stdout.read1()
            assert more, "the browser has gone"
            self.unread += more
        message, self.unread = self.unread.split(b"\0", 1)
        return json.loads(message)

    def evaluate(self, selector, suffix=""):
        expression = f"document.querySelector({json.dumps(selector)}){suffix}"
        return self.call("Runtime.evaluate", expression=expression)["result"]

    def text(self, selector):
        return self.evaluate(selector, "?.textContent").get("value")

    def click(self, label):
        buttons = "[...document.querySelectorAll('button')]"
        expression = f"{buttons}.find(it => it.textContent.trim() === {json.dumps(label)}).click()"
        self.call("Page.bringToFront")
        reply = self.call("Runtime.evaluate", expression=expression, userGesture=True)
        assert "exceptionDetails" not in reply, reply

    def enter(self, selector, text):
        """Types over what's in a field, and presses Enter."""
        self.call("Page.bringToFront")
        self.evaluate(selector, ".focus()")
        self.evaluate(selector, ".select()")
        self.call("Input.insertText", text=text)
        self.call("Input.dispatchKeyEvent", type="keyDown", key="Enter", windowsVirtualKeyCode=13, text="\r")

    def download(self, label, name, seconds=60):
        """Presses a button, and returns the text of the file that it should save as `name`."""
        path = self.folder / name
        self.call("Browser.setDownloadBehavior", behavior="allow", downloadPath=str(self.folder))
        self.click(label)
        deadline = time.monotonic() + seconds
        while not path.exists():
            assert time.monotonic() < deadline, f"{path.name} wasn't downloaded"
            time.sleep(0.05)
        return path.read_bytes().decode()

    def choose_file(self, name, text):
        """Writes a file in UTF-8, with its line breaks as they are, and gives it to the page."""
        path = self.folder / name
        path.write_bytes(text.encode())
        field = self.evaluate("input[type=file]")["objectId"]
        self.call("DOM.setFileInputFiles", files=[str(path)], objectId=field)

    def open_file(self, name, text):
        """Chooses a file, and waits until it's shown."""
        self.choose_file(name, text)
        self.wait_for(".file h2", name)

    def wait_for(self, selector, text, seconds=180, is_part=False):
        deadline = time.monotonic() + seconds
        while (found := self.text(selector) or "") != text and not (is_part and text in found):
            assert time.monotonic() < deadline, f"{selector} says {found!r}, and not {text!r}"
            time.sleep(0.05)


@contextlib.contextmanager
def time_limit(what, most_seconds):
    start = time.monotonic()
    yield
    seconds = time.monotonic() - start
    print(f"{what} took {seconds:.1f} s", flush=True)
    assert seconds < most_seconds


@contextlib.contextmanager
def open_page():
    """Serves the site that SITE names, and gives its page once the first example is shown."""
    if not find_browser():
        if "SKIP_FILE" not in os.environ:
            sys.exit("There's no Chromium.")
        pathlib.Path(os.environ["SKIP_FILE"]).write_text("There's no Chromium.")
        sys.exit(0)

    handler = functools.partial(QuietHandler, directory=os.environ["SITE"])
    server = http.server.ThreadingHTTPServer(("127.0.0.1", 0), handler)
    threading.Thread(target=server.serve_forever, daemon=True).start()
    with tempfile.TemporaryDirectory(ignore_cleanup_errors=True) as scratch:
        folder = pathlib.Path(scratch)
        flags = ["--headless", "--remote-debugging-pipe", "--window-size=1280,900",
                 "--disable-background-networking", f"--user-data-dir={folder / 'profile'}"]
        # Chromium has no sandbox for root, which is how a container often runs it.
        if os.geteuid() == 0:
            flags.append("--no-sandbox")

        # Chromium reads its commands from descriptor 3, and answers on 4.
        command = ["sh", "-c", 'exec "$@" 3<&0 4>&1 >/dev/null 2>&1', "sh", find_browser(), *flags]
        process = subprocess.Popen(command, stdin=subprocess.PIPE, stdout=subprocess.PIPE)
        try:
            page = Page(process, f"http://127.0.0.1:{server.server_port}/", folder)
            page.wait_for(".file h2", "orders.csv")
            yield page
        finally:
            process.terminate()
            process.wait()
            server.shutdown()
