"""Runs the built server for the scripts in test/, and calls its exports."""
import contextlib
import http.cookiejar
import json
import os
import re
import subprocess
import tempfile
import time
import urllib.request
import uuid
from pathlib import Path

SITE = os.environ["URL"].rstrip("/")
ADMIN = {"email": "admin@example.com", "password": "a-password"}
ANN = {"email": "ann@example.com", "password": "a-password"}


def new_caller():
    """Returns a function that calls an export, and keeps one person's cookies."""
    cookies = urllib.request.HTTPCookieProcessor(http.cookiejar.CookieJar())
    opener = urllib.request.build_opener(urllib.request.ProxyHandler({}), cookies)

    def call(export, **arguments):
        headers = {
            "content-type": "application/json",
            "origin": SITE,
            "idempotency-key": str(uuid.uuid4()),
        }
        body = json.dumps(arguments).encode()
        request = urllib.request.Request(f"{SITE}/_calls/{export}", body, headers)
        return json.loads(opener.open(request, timeout=30).read() or "null")

    return call


def wait_for(log, pattern):
    for _ in range(300):
        if found := re.search(pattern, log.read_text()):
            return found
        time.sleep(0.1)
    raise SystemExit(f"The log never had {pattern}:\n{log.read_text()}")


def admin_and_customer(log):
    admin, ann = new_caller(), new_caller()
    admin("account/sign_in", **ADMIN)

    # With SMTP=log, the server prints the code that it would have mailed.
    account = {"name": "Ann"} | ANN
    ann("account/join", **account, code=None)
    ann("account/join", **account, code=wait_for(log, r"mail: +(\w{4}-\w{4}-\w{4})")[1])
    return admin, ann


def visit(tab, path):
    """Loads a new document, and returns once that has begun to come."""
    tab.evaluate("window.is_old = true")
    tab.send("Page.navigate", url=SITE + path)
    tab.wait_for("!window.is_old")


def sign_in(tab, account):
    visit(tab, "/healthz")
    request = {"method": "POST", "headers": {"content-type": "application/json"}, "body": json.dumps(account)}
    tab.evaluate(f"fetch('/_calls/account/sign_in', {json.dumps(request)}).then(() => window.is_in = true)")
    tab.wait_for("window.is_in")


def publish(author, staff, text, ticks, signature):
    """Writes a review, cuts it and approves that. Returns a pick of it."""
    review = author("reviews/write", wording={"text": text, "signature": signature})
    staff("excerpts/send", seen=author("reviews/one", id=review), ticks=ticks, warned_of=[])
    author("answers/approve", seen=author("reviews/one", id=review))
    return {"review_id": review, "revision": author("reviews/one", id=review)["revision"]}


def create_showcase(staff, name, picks):
    showcase = staff("showcases/create", name=name)
    for pick in picks:
        staff("picks/add", seen=staff("picks/open", id=showcase)["showcase"], pick=pick)
    return showcase


@contextlib.contextmanager
def running():
    """Gives the path of the server's log."""
    with tempfile.TemporaryDirectory() as folder:
        log = Path(folder, "log")
        settings = {
            "SMTP": "log",
            "ADMIN_EMAIL": ADMIN["email"],
            "ADMIN_PASSWORD": ADMIN["password"],
        }
        server = subprocess.Popen(
            [os.environ["PROGRAM"]],
            cwd=folder,
            env=os.environ | settings,
            stdout=log.open("w"),
            stderr=subprocess.STDOUT,
        )
        try:
            wait_for(log, r"ready \d+")
            yield log
        finally:
            server.terminate()
            server.wait()
