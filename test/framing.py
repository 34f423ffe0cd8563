#!/usr/bin/env python3
"""Pastes a showcase's snippet into a page of another site, and opens that in Chromium."""
import contextlib
import http.server
import os
import threading
from pathlib import Path

from helpers import chromium
from helpers.built_server import ADMIN, SITE, admin_and_customer, create_showcase, publish, running, sign_in

QUOTES = "[...document.querySelectorAll('blockquote')].map(it => it.textContent)"


@contextlib.contextmanager
def other_site(html):
    """Serves one page, and gives its address. To a browser, localhost isn't the app's 127.0.0.1."""

    class Page(http.server.BaseHTTPRequestHandler):
        def do_GET(self):
            self.send_response(200)
            self.send_header("content-type", "text/html")
            self.end_headers()
            self.wfile.write(f"<!doctype html>{html}".encode())

        def log_message(self, *_):
            pass

    with http.server.ThreadingHTTPServer(("127.0.0.1", 0), Page) as server:
        threading.Thread(target=server.serve_forever, daemon=True).start()
        yield f"http://localhost:{server.server_port}/"
        server.shutdown()


def copy_snippet(tab, showcase):
    sign_in(tab, ADMIN)
    tab.send("Page.navigate", url=f"{SITE}/showcases/{showcase}")
    return tab.wait_for("document.body.textContent.match(/<iframe src=.http.*<.iframe>/)?.[0]")


def check_framing(tab, log):
    admin, ann = admin_and_customer(log)
    texts = ["Lovely kitchen", "W" * 300, "Tidy fitters " * 30 + "indeed"]
    picks = [publish(ann, admin, text, [True] * len(text.split()), "W" * 100) for text in texts]
    showcase = create_showcase(admin, "Home", picks)
    closed = ["/", "/desk", f"/reviews/{picks[0]['review_id']}", "/showcases", f"/showcases/{showcase}"]
    others = "".join(f'<iframe src="{SITE}{path}" width="50"></iframe>' for path in closed)

    with other_site(copy_snippet(tab, showcase) + others) as address:
        tab.send("Page.navigate", url=address)
        tab.wait_for("location.hostname == 'localhost' && document.readyState == 'complete'")
        assert [it.get("unreachableUrl") for it in tab.frames()] == [None] + [SITE + it for it in closed]
        tab.wait_for(f"{QUOTES}.length", frame=0)
        assert tab.evaluate(QUOTES, frame=0) == texts

        for width in (320, 700, 1200):
            size = {"width": width, "height": 800, "deviceScaleFactor": 1, "mobile": False}
            tab.send("Emulation.setDeviceMetricsOverride", **size)
            tab.wait_for(f"{width} - 40 < innerWidth && innerWidth <= {width}", frame=0)
            for frame in (None, 0):
                fits = "document.scrollingElement.scrollWidth <= document.scrollingElement.clientWidth"
                assert tab.evaluate(fits, frame), f"It scrolls sideways at {width} pixels."

            link_bottom = "scrollTo(0, 1e6); document.querySelector('a').getBoundingClientRect().bottom"
            assert 0 < tab.evaluate(link_bottom, frame=0) <= 480

        ann("answers/withdraw", id=picks[1]["review_id"])
        tab.wait_for(f"{QUOTES}.length == 2", frame=0)


if chromium.PATH:
    with running() as log, chromium.open_tab() as tab:
        check_framing(tab, log)
else:
    Path(os.environ["SKIP_FILE"]).write_text("There's no Chromium.")
