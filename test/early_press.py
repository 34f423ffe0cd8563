#!/usr/bin/env python3
"""Presses a review's controls in Chromium, while the page's script is still on its way."""
import json
import os
import time
from pathlib import Path

from helpers import chromium
from helpers.built_server import ANN, admin_and_customer, publish, running, sign_in, visit

# The page gives up on a press that it has held for 10 seconds.
LONG_WAIT = 11

LOOKS_AVAILABLE = "it => !!it && (!it.disabled || getComputedStyle(it).opacity > 0.6)"


def control(label):
    """Returns a script for the button or the box that has this label."""
    found = f"[...document.querySelectorAll('button, label')].find(it => it.textContent.trim() == {json.dumps(label)})"
    return f"(it => it?.control ?? it)({found})"


def looks_available(label):
    return f"({LOOKS_AVAILABLE})({control(label)})"


def press(tab, label):
    middle = "it.scrollIntoView({block: 'center'}); const box = it.getBoundingClientRect()"
    x, y = tab.evaluate(f"(it => {{ {middle}; return [box.x + box.width / 2, box.y + box.height / 2] }})({control(label)})")
    for kind in ("mousePressed", "mouseReleased"):
        tab.send("Input.dispatchMouseEvent", type=kind, x=x, y=y, button="left", clickCount=1)


def open_without_script(tab, review, label):
    """Holds back the script until `Fetch.disable`, so all that shows is what the server drew."""
    visit(tab, "/reviews")
    tab.wait_for("document.readyState == 'complete' && document.cookie.includes('stet-reader')")
    tab.send("Network.clearBrowserCache")
    tab.send("Fetch.enable", patterns=[{"urlPattern": "*.js"}])
    visit(tab, f"/reviews/{review}")
    tab.wait_for(f"document.readyState == 'interactive' && {control(label)}?.checkVisibility({{visibilityProperty: true}})")


def press_when_available(tab, review, label, seconds=0, meanwhile=lambda: None):
    """Presses just once, as soon as the control looks available. The script is this late."""
    open_without_script(tab, review, label)
    if is_early := tab.evaluate(looks_available(label)):
        press(tab, label)
    meanwhile()
    time.sleep(seconds)
    tab.send("Fetch.disable")
    if not is_early:
        tab.wait_for(looks_available(label))
        press(tab, label)


def shows(text):
    return f"document.body.innerText.includes({json.dumps(text)})"


def check_withdrawal(tab, admin, ann):
    for seconds in (3, LONG_WAIT):
        review = publish(ann, admin, "Good wood", [True, True], "Ann")["review_id"]
        press_when_available(tab, review, "Withdraw my approval", seconds)
        tab.wait_for(shows("You withdrew the approval"))
        assert ann("reviews/one", id=review)["stage"] == "withdrawn"


def new_review(admin, ann, stage):
    review = ann("reviews/write", wording={"text": "Far from good", "signature": "Ann"})
    if stage != "uncut":
        admin("excerpts/send", seen=ann("reviews/one", id=review), ticks=[True] * 3, warned_of=[])
    if stage in ("public", "withdrawn"):
        ann("answers/approve", seen=ann("reviews/one", id=review))
    if stage == "withdrawn":
        ann("answers/withdraw", id=review)
    if stage == "refused":
        ann("answers/refuse", seen=ann("reviews/one", id=review), note="")
    return review


def check_nothing_looks_ready(tab, admin, ann):
    """Any early press may be dropped, so this goes for whatever controls the screen has."""
    for stage in ("uncut", "waiting", "public", "refused", "withdrawn"):
        open_without_script(tab, new_review(admin, ann, stage), "Don't ask again")
        controls = "[...document.querySelectorAll('main :is(button, input, select, textarea)')]"
        ready = tab.evaluate(f"{controls}.filter({LOOKS_AVAILABLE}).map(it => it.textContent || it.type)")
        assert ready == [], f"With no script, these look ready on a review that's {stage}: {ready}"
        tab.send("Fetch.disable")
        tab.wait_for(f"{controls}.every({LOOKS_AVAILABLE})")


def check_other_presses(tab, admin, ann):
    for label, outcome in [
        ("Approve this excerpt", "You approved the excerpt"),
        ("Refuse", "What would make it fair?"),
        ("Don't ask again", "You turned on"),
        ("Delete", "Delete this review?"),
    ]:
        press_when_available(tab, new_review(admin, ann, "waiting"), label)
        tab.wait_for(shows(outcome))


def check_recut_while_loading(tab, admin, ann):
    review = new_review(admin, ann, "waiting")

    def recut():
        admin("excerpts/send", seen=ann("reviews/one", id=review), ticks=[False, False, True], warned_of=[])

    press_when_available(tab, review, "Approve this excerpt", meanwhile=recut)

    # The page asks if it has heard of the recut by then, and otherwise the server refuses.
    tab.wait_for("/Publish this new excerpt|has changed since you saw it/.test(document.body.innerText)")
    assert ann("reviews/one", id=review)["stage"] == "waiting"


if chromium.PATH:
    with running() as log, chromium.open_tab() as tab:
        admin, ann = admin_and_customer(log)
        tab.send("Emulation.setTimezoneOverride", timezoneId="America/New_York")
        tab.send("Emulation.setLocaleOverride", locale="en-US")
        sign_in(tab, ANN)
        for check in (check_nothing_looks_ready, check_withdrawal, check_other_presses, check_recut_while_loading):
            check(tab, admin, ann)
else:
    Path(os.environ["SKIP_FILE"]).write_text("There's no Chromium.")
