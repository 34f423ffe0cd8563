#!/usr/bin/env python3
"""Measures where Chromium draws the words of quotes that mix directions."""
import itertools
import json
import os
import random
import unicodedata
from pathlib import Path

from helpers import chromium
from helpers.built_server import ADMIN, ANN, admin_and_customer, create_showcase, publish, running, sign_in, visit

# Gives each of an element's words the place of its first letter or digit, or else of its start.
PLACES = r"""element => {
  const walker = document.createTreeWalker(element, NodeFilter.SHOW_TEXT), units = [], range = new Range()
  while (walker.nextNode())
    for (let at = 0; at < walker.currentNode.length; at++) units.push([walker.currentNode, at])
  return [...element.textContent.matchAll(/[^\s\p{Cf}]+/gu)].map(word => {
    const [node, at] = units[word.index + Math.max(0, word[0].search(/[\p{L}\p{N}]/u))]
    range.setStart(node, at)
    range.setEnd(node, at + String.fromCodePoint(node.data.codePointAt(at)).length)
    const box = range.getBoundingClientRect()
    return {word: word[0], x: box.x + box.width / 2, y: box.y + box.height / 2}
  })
}"""


def places_in(tab, selector):
    return tab.wait_for(f"(found => found.length && found.map({PLACES}))([...document.querySelectorAll({json.dumps(selector)})])")


def check_every_screen(tab, admin, ann):
    for text, pattern, from_left in [
        ("אני מעדיפה את Acme על פני Zenith בכל יום", "++++--+++", ["Zenith", "…", "Acme"]),
        ("Great job by דני and then יוסי was late", "++++--+++", ["דני", "…", "יוסי"]),
        ("קנינו אצל Big Home Depot השבוע ושוב", "+++-+++", ["Big", "…", "Depot"]),
    ]:
        pick = publish(ann, admin, text, [sign == "+" for sign in pattern], "Ann")
        review, showcase = pick["review_id"], create_showcase(admin, from_left[0], [pick])
        for account, paths in [
            (ANN, [f"/reviews/{review}", "/", f"/embed/{showcase}"]),
            (ADMIN, [f"/desk/{review}", f"/showcases/{showcase}"]),
        ]:
            sign_in(tab, account)
            for path in paths:
                visit(tab, path)
                tab.wait_for("!!document.querySelector('.excerpt')")
                tab.evaluate("document.querySelectorAll('.excerpt').forEach(it => it.style.whiteSpace = 'nowrap')")
                for places in places_in(tab, ".excerpt"):
                    drawn = [it["word"] for it in sorted(places, key=lambda it: it["x"]) if it["word"] in from_left]
                    assert drawn == from_left, f"{path} has {drawn} from the left, for {text}"

        ann("reviews/delete", seen=ann("reviews/one", id=review))


WORDS = [
    "Acme Acme Zenith good, (Big Depot) (Pro) [x] 4K it's café e\u0301 好 अच्छा। 🇮🇱".split(),
    "טוב טוב מאוד, (דני יוסי) (רע) ב-Acme Proים ה-5 טוֹב جيد جدا، هل؟".split(),
    "5 10 1,000 $5 5% 10-20 3. ٥ ٢٠ ۴ - & / ( ) … ★ ❤️".split(),
]


def draw_review(rng):
    """Returns lines of words, and a tick for each word."""
    weights = rng.choice([(3, 1, 1), (1, 3, 1), (2, 2, 1), (1, 1, 2)])
    sizes = rng.choice([[6], [14], [14], [4, 5, 4]])
    lines = [[rng.choice(kind) for kind in rng.choices(WORDS, weights, k=size)] for size in sizes]
    ticks = [rng.random() < 0.7 for _ in range(sum(sizes))]
    ticks[rng.randrange(len(ticks))] = True
    return lines, ticks


def places_as_written(tab, lines, direction):
    """Has the browser lay out the whole review, with none of the app's help."""
    text = json.dumps("\n".join(" ".join(line) for line in lines))
    return tab.evaluate(f"""{{
      const plain = Object.assign(document.createElement('div'), {{dir: '{direction}', textContent: {text}}})
      plain.style = 'white-space: pre; line-height: 50px'
      document.body.append(plain)
      const places = ({PLACES})(plain)
      plain.remove()
      places
    }}""")


def check_order(drawn, written, ticks, direction):
    """Any two kept words that share a line in both are on the same sides of each other."""
    runs = [(is_kept, list(run)) for is_kept, run in itertools.groupby(range(len(ticks)), ticks.__getitem__)]
    sources = [at for is_kept, run in runs for at in (run if is_kept else [None])]
    assert [it["word"] for it in drawn] == ["…" if at is None else written[at]["word"] for at in sources]
    kept = [(place, written[at]) for place, at in zip(drawn, sources) if at is not None]

    # A quote that all runs one way is read that way, whatever its review was written in.
    opposite = {"ltr": {"R", "AL", "AN"}, "rtl": {"L"}}[direction]
    is_mixed = any(unicodedata.bidirectional(c) in opposite for it in drawn for c in it["word"])
    for (one, one_written), (other, other_written) in itertools.combinations(kept, 2):
        if abs(one["y"] - other["y"]) > 12 or (is_mixed and abs(one_written["y"] - other_written["y"]) > 25):
            continue
        is_left = one_written["x"] < other_written["x"] if is_mixed else direction == "ltr"
        review = [(it["word"], is_kept) for it, is_kept in zip(written, ticks)]
        assert (one["x"] < other["x"]) == is_left, f"{one['word']} and {other['word']} swap in {direction} {review}"


def check_drawn_reviews(tab, admin, ann):
    rng = random.Random(1)
    for _ in range(15):
        reviews = [draw_review(rng) for _ in range(20)]
        for lines, ticks in reversed(reviews):
            publish(ann, admin, "\n".join(" ".join(line) for line in lines), ticks, "Ann")

        visit(tab, "/")
        tab.wait_for("document.querySelectorAll('.excerpt').length == 20")
        directions = tab.evaluate("[...document.querySelectorAll('.excerpt')].map(it => it.dir)")
        written = [places_as_written(tab, lines, it) for (lines, _), it in zip(reviews, directions)]
        for width in (170, 260, 2000):
            tab.evaluate(f"document.querySelectorAll('.excerpt').forEach(it => it.style.width = '{width}px')")
            for case in zip(places_in(tab, ".excerpt"), written, [ticks for _, ticks in reviews], directions):
                check_order(*case)

        for review in ann("reviews/mine"):
            ann("reviews/delete", seen=review)


if chromium.PATH:
    with running() as log, chromium.open_tab() as tab:
        admin, ann = admin_and_customer(log)
        check_drawn_reviews(tab, admin, ann)
        check_every_screen(tab, admin, ann)
else:
    Path(os.environ["SKIP_FILE"]).write_text("There's no Chromium.")
