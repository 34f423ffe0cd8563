#!/usr/bin/env python3
"""Measures where Chromium draws the words of quotes that mix directions."""
import json
import os
from pathlib import Path

from helpers import chromium
from helpers.built_server import ADMIN, ANN, admin_and_customer, create_showcase, publish, running, sign_in, visit

# Gives each of an element's words the place of its first letter or digit, or else of its start.
PLACES = r"""element => {
  const walker = document.createTreeWalker(element, NodeFilter.SHOW_TEXT), units = [], range = new Range()
  while (walker.nextNode())
    for (let at = 0; at < walker.currentNode.length; at++) units.push([walker.currentNode, at])
  return [...element.textContent.matchAll(/\S+/g)].map(word => {
    const [node, at] = units[word.index + Math.max(0, word[0].search(/[\p{L}\p{N}]/u))]
    range.setStart(node, at)
    range.setEnd(node, at + String.fromCodePoint(node.data.codePointAt(at)).length)
    const box = range.getBoundingClientRect()
    return {word: word[0], x: box.x + box.width / 2, y: box.y + box.height / 2}
  })
}"""


def places_in(tab, selector):
    return tab.wait_for(f"(found => found.length && found.map({PLACES}))([...document.querySelectorAll({json.dumps(selector)})])")


def check_every_screen(tab, admin, ann):
    for text, pattern, from_left in [
        ("אני מעדיפה את Acme על פני Zenith בכל יום", "++++--+++", ["Zenith", "…", "Acme"]),
        ("Great job by דני and then יוסי was late", "++++--+++", ["דני", "…", "יוסי"]),
        ("קנינו אצל Big Home Depot השבוע ושוב", "+++-+++", ["Big", "…", "Depot"]),
    ]:
        pick = publish(ann, admin, text, [sign == "+" for sign in pattern], "Ann")
        review, showcase = pick["review_id"], create_showcase(admin, from_left[0], [pick])
        for account, paths in [
            (ANN, [f"/reviews/{review}", "/", f"/embed/{showcase}"]),
            (ADMIN, [f"/desk/{review}", f"/showcases/{showcase}"]),
        ]:
            sign_in(tab, account)
            for path in paths:
                visit(tab, path)
                tab.wait_for("!!document.querySelector('.excerpt')")
                tab.evaluate("document.querySelectorAll('.excerpt').forEach(it => it.style.whiteSpace = 'nowrap')")
                for places in places_in(tab, ".excerpt"):
                    drawn = [it["word"] for it in sorted(places, key=lambda it: it["x"]) if it["word"] in from_left]
                    assert drawn == from_left, f"{path} has {drawn} from the left, for {text}"

        ann("reviews/delete", seen=ann("reviews/one", id=review))


if chromium.PATH:
    with running() as log, chromium.open_tab() as tab:
        admin, ann = admin_and_customer(log)
        check_every_screen(tab, admin, ann)
else:
    Path(os.environ["SKIP_FILE"]).write_text("There's no Chromium.")
