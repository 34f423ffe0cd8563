"""Drives one tab of a headless Chromium, over its debugging pipe."""
import contextlib
import fcntl
import json
import os
import shutil
import subprocess
import tempfile
import time

PATH = os.environ.get("CHROME_PATH") or shutil.which("chromium") or shutil.which("google-chrome")


class Tab:
    def __init__(self, commands, replies):
        self.commands, self.replies, self.unread, self.count, self.session = commands, replies, b"", 0, {}
        target = self.send("Target.createTarget", url="about:blank")
        self.session = self.send("Target.attachToTarget", **target, flatten=True)

    def send(self, method, **params):
        self.count += 1
        message = {"id": self.count, "method": method, "params": params} | self.session
        os.write(self.commands, json.dumps(message).encode() + b"\0")
        while True:
            while b"\0" not in self.unread:
                self.unread += os.read(self.replies, 1 << 16) or exit("Chromium has stopped.")
            text, self.unread = self.unread.split(b"\0", 1)
            if (reply := json.loads(text)).get("id") == self.count:
                return reply.get("result", {})

    def frames(self):
        tree = self.send("Page.getFrameTree")["frameTree"]
        return [child["frame"] for child in tree.get("childFrames", [])]

    def evaluate(self, script, frame=None):
        """Runs a script in the page, or in the frame that has this position."""
        context = {}
        if frame is not None:
            if frame >= len(frames := self.frames()):
                return None
            world = self.send("Page.createIsolatedWorld", frameId=frames[frame]["id"])
            context = {"contextId": world.get("executionContextId", -1)}
        answer = self.send("Runtime.evaluate", expression=script, returnByValue=True, **context)
        return answer.get("result", {}).get("value")

    def wait_for(self, script, frame=None):
        deadline = time.monotonic() + 60
        while not (value := self.evaluate(script, frame)):
            assert time.monotonic() < deadline, f"This never became true: {script}"
            time.sleep(0.1)
        return value


@contextlib.contextmanager
def open_tab():
    (its_input, commands), (replies, its_output) = os.pipe(), os.pipe()

    def connect_pipes():
        spare = [fcntl.fcntl(end, fcntl.F_DUPFD, 100) for end in (its_input, its_output)]
        os.dup2(spare[0], 3)
        os.dup2(spare[1], 4)

    with tempfile.TemporaryDirectory(ignore_cleanup_errors=True) as profile:
        # Without site isolation, a frame from another site can be read through its tab.
        flags = "--headless --no-sandbox --no-proxy-server --disable-site-isolation-trials"
        # A page that can tell that it's being driven treats an early press differently.
        flags += " --disable-blink-features=AutomationControlled"
        browser = subprocess.Popen(
            [PATH, *flags.split(), "--remote-debugging-pipe", f"--user-data-dir={profile}"],
            preexec_fn=connect_pipes,
            close_fds=False,
            stderr=subprocess.DEVNULL,
        )
        os.close(its_output)
        try:
            yield Tab(commands, replies)
        finally:
            browser.terminate()
            browser.wait()
