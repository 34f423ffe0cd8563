#!/usr/bin/env python3
"""Takes the largest reviews and queries through the built server, with a full caution list."""
import http.cookiejar
import json
import os
import re
import subprocess
import tempfile
import time
import urllib.request
import uuid
from pathlib import Path

SITE = os.environ["URL"].rstrip("/")


def new_caller():
    """Returns a function that calls an export, and keeps one person's cookies."""
    cookies = urllib.request.HTTPCookieProcessor(http.cookiejar.CookieJar())
    opener = urllib.request.build_opener(urllib.request.ProxyHandler({}), cookies)

    def call(export, **arguments):
        headers = {
            "content-type": "application/json",
            "origin": SITE,
            "idempotency-key": str(uuid.uuid4()),
        }
        body = json.dumps(arguments).encode()
        request = urllib.request.Request(f"{SITE}/_calls/{export}", body, headers)
        return json.loads(opener.open(request, timeout=30).read() or "null")

    return call


def wait_for(log, pattern):
    for _ in range(300):
        if found := re.search(pattern, log.read_text()):
            return found
        time.sleep(0.1)
    raise SystemExit(f"The log never had {pattern}:\n{log.read_text()}")


def check_desk_is_quick(staff, **asked):
    """Returns the desk's page. It takes the best of three tries, since the machine may be busy."""
    query = {"search": "", "filter": "", "sort": "", "page": 1, "page_size": 25} | asked
    for _ in range(3):
        started = time.monotonic()
        page = staff("desk/list", stage=None, query=query)["page"]
        if (seconds := time.monotonic() - started) < 0.2:
            return page
    raise SystemExit(f"The desk took {seconds:.1f} s for {str(asked):.60}")


def ask_desk_for_largest(staff, words):
    """Makes each part of a query huge. All 20 reviews have these words."""
    fields = [f"f{number}" for number in range(50_000)]
    for part in ("search", "filter", "sort"):
        for items in (fields, ["customer"] * 50_000):
            for separator in (" ", ",", ",-", ":x,", ""):
                page = check_desk_is_quick(staff, **{part: separator.join(items)})
                assert page["total"] == (0 if part == "search" else 20)

    assert check_desk_is_quick(staff, search=" ".join(words * 50))["total"] == 20
    assert check_desk_is_quick(staff, page=10**15, page_size=10**15)["total"] == 20


def publish_largest(log):
    admin, ann, visitor = new_caller(), new_caller(), new_caller()
    admin("account/sign_in", email="admin@example.com", password="a-password")
    for number in range(len(admin("cautions/list")), 200):
        admin("cautions/add", word=f"w{number}")

    # With SMTP=log, the server prints the code that it would have mailed.
    account = {"name": "Ann", "email": "ann@example.com", "password": "a-password"}
    ann("account/join", **account, code=None)
    ann("account/join", **account, code=wait_for(log, r"mail: +(\w{4}-\w{4}-\w{4})")[1])

    # This has 2,000 characters in 1,000 words, and every other word is cut.
    words = [chr(0x20000 + number) for number in range(999)] + ["ok"]
    ticks = [number % 2 == 1 for number in range(1000)]
    for _ in range(20):
        review = ann("reviews/write", wording={"text": " ".join(words), "signature": "é" * 100})
        admin("excerpts/send", seen=ann("reviews/one", id=review), ticks=ticks, warned_of=[])
        ann("answers/approve", seen=ann("reviews/one", id=review))

    expected = [piece for word in words[1::2] for piece in ("ellipsis", {"word": word})]
    shown = visitor("wall/page", wanted=1)["testimonials"]
    assert [it["quote"]["pieces"] for it in shown] == [expected] * 20
    assert len(ann("reviews/mine")) == 20
    ask_desk_for_largest(admin, words)


with tempfile.TemporaryDirectory() as folder:
    log = Path(folder, "log")
    settings = {
        "SMTP": "log",
        "ADMIN_EMAIL": "admin@example.com",
        "ADMIN_PASSWORD": "a-password",
    }
    server = subprocess.Popen(
        [os.environ["PROGRAM"]],
        cwd=folder,
        env=os.environ | settings,
        stdout=log.open("w"),
        stderr=subprocess.STDOUT,
    )
    try:
        wait_for(log, r"ready \d+")
        publish_largest(log)
    finally:
        server.terminate()
        server.wait()
