"""Drives the built site in Chromium, in real time, with each window in a process of its own."""
import contextlib
import functools
import http.server
import json
import os
import queue
import shutil
import subprocess
import sys
import tempfile
import threading
import time

PATIENCE = 180  # Seconds to wait for anything, since a large workshop is slow.


class QuietHandler(http.server.SimpleHTTPRequestHandler):
    def log_message(self, *_):
        pass


class Browser:
    def __init__(self, process, url):
        self.process, self.url, self.replies = process, url, []
        threading.Thread(target=self.read_replies, daemon=True).start()

    def read_replies(self):
        rest = b""
        while chunk := self.process.stdout.read1():
            *messages, rest = (rest + chunk).split(b"\0")
            for message in map(json.loads, messages):
                if "id" in message:
                    self.replies[message["id"]].put(message)

    def send(self, method, session=None, **params):
        """Returns a function that waits for the result."""
        message = {"id": len(self.replies), "method": method, "params": params}
        if session:
            message["sessionId"] = session
        reply = queue.Queue()
        self.replies.append(reply)
        self.process.stdin.write(json.dumps(message).encode() + b"\0")
        self.process.stdin.flush()
        return lambda: reply.get(timeout=PATIENCE).get("result")


@contextlib.contextmanager
def start(site):
    program = os.environ.get("CHROME_PATH") or shutil.which("chromium")
    if not program:
        with open(os.environ["SKIP_FILE"], "w") as reason:
            reason.write("Chromium wasn't found.")
        sys.exit()

    handler = functools.partial(QuietHandler, directory=site)
    server = http.server.ThreadingHTTPServer(("127.0.0.1", 0), handler)
    threading.Thread(target=server.serve_forever, daemon=True).start()
    with tempfile.TemporaryDirectory(ignore_cleanup_errors=True) as profile:
        flags = ["--headless", "--no-sandbox", "--remote-debugging-pipe", f"--user-data-dir={profile}"]

        # Chromium takes its commands on descriptor 3, and answers on 4.
        process = subprocess.Popen(
            ["sh", "-c", 'exec "$@" 3<&0 4>&1 >/dev/null 2>&1', "sh", program, *flags],
            stdin=subprocess.PIPE,
            stdout=subprocess.PIPE,
        )
        browser = Browser(process, f"http://127.0.0.1:{server.server_port}/")
        try:
            yield browser
        finally:
            browser.send("Browser.close")
            try:
                process.wait(20)
            except subprocess.TimeoutExpired:
                process.kill()


class Window:
    def __init__(self, browser):
        self.browser = browser
        made = browser.send("Target.createTarget", url=browser.url, newWindow=True, width=1366, height=768)
        self.target = made()["targetId"]
        self.session = browser.send("Target.attachToTarget", targetId=self.target, flatten=True)()["sessionId"]
        self.wait_for("document.querySelector('.lists')")

    def send(self, method, **params):
        return self.browser.send(method, self.session, **params)

    def begin(self, script):
        return self.send("Runtime.evaluate", expression=script, returnByValue=True, awaitPromise=True)

    def run(self, script):
        result = self.begin(script)()
        assert result and "exceptionDetails" not in result, result
        return result["result"].get("value")

    def wait_for(self, condition):
        deadline = time.time() + PATIENCE
        while not (self.begin(f"!!({condition})")() or {}).get("result", {}).get("value"):
            assert time.time() < deadline, f"never came true: {condition}"
            time.sleep(0.1)

    def rest(self):
        """Waits until the page has had nothing to do for half a second."""
        timed = "new Promise(done => { const at = Date.now(); setTimeout(() => done(Date.now() - at), 500) })"
        while self.run(timed) > 700:
            pass

    def reload(self):
        self.run("window.isOld = true")
        self.send("Page.reload")()
        self.wait_for("!window.isOld && document.querySelector('.lists')")

    def close(self):
        self.browser.send("Target.closeTarget", targetId=self.target)()

    def click(self, words):
        self.run(f"[...document.querySelectorAll('button')].find(it => it.innerText == '{words}').click()")

    def load(self, items, orders=()):
        """Puts a workshop in place of the example."""
        self.click("Keep this one")
        key = self.run("Object.keys(localStorage).find(key => key.endsWith('/nested-parts-list'))")
        saved = {"workshop": {"stet_version": 2, "items": items, "orders": orders}}
        self.run(f"localStorage.setItem('{key}', {json.dumps(json.dumps(saved))})")
        self.reload()

    def show_shelves(self):
        self.click("Shelves")
        self.wait_for("document.querySelector('.stepper')")

    def count(self, name):
        return int(self.run(f"{control(name + ' on the shelf')}.value"))

    def says(self, words):
        return words in self.run("document.body.innerText")


def control(label):
    return f"""document.querySelector('[aria-label="{label}"]')"""


def one_more(name):
    return control(f"{name} on the shelf, one more")


def item(id, name, kind="part", contents=(), stock=0):
    return {"id": id, "name": name, "kind": kind, "contents": contents, "stock": stock}
