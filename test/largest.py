#!/usr/bin/env python3
"""Takes the largest reviews, showcases and queries through the built server, with a full caution list."""
import time

from helpers.built_server import admin_and_customer, create_showcase, new_caller, publish, running


def check_is_quick(staff, export, asked, **arguments):
    """Returns a table's answer. It takes the best of three tries, since the machine may be busy."""
    query = {"search": "", "filter": "", "sort": "", "page": 1, "page_size": 25} | asked
    for _ in range(3):
        started = time.monotonic()
        answer = staff(export, query=query, **arguments)
        if (seconds := time.monotonic() - started) < 0.2:
            return answer
    raise SystemExit(f"{export} took {seconds:.1f} s for {str(asked):.60}")


def ask_for_largest(count_found, words):
    """Makes each part of a query huge. All 20 rows have these words."""
    fields = [f"f{number}" for number in range(50_000)]
    for part in ("search", "filter", "sort"):
        for items in (fields, ["customer"] * 50_000):
            for separator in (" ", ",", ",-", ":x,", ""):
                assert count_found({part: separator.join(items)}) == (0 if part == "search" else 20)

    assert count_found({"search": " ".join(words * 50)}) == 20
    assert count_found({"page": 10**15, "page_size": 10**15}) == 20


def fill_showcases(admin, ann, picks, quotes):
    """`quotes` is what a visitor should be sent for each pick."""
    names = [chr(0x20000 + number) * 60 for number in range(20)]
    for name in names:
        showcase = create_showcase(admin, name, picks)

    listed = admin("showcases/list")
    assert [(it["name"], it["picks"]) for it in listed] == [(name, picks) for name in names]
    assert ann("reviews/showcase_names", id=picks[0]["review_id"]) == names
    admin("picks/arrange", seen=listed[-1], wanted=picks[::-1])
    assert new_caller()("embed/quotes", id=showcase) == quotes[::-1]
    assert new_caller()("embed/quotes", id="f" * 500_000) == []


def rewrite_in_both_directions(admin, ann, on_offer):
    """Gives the reviews the most turns, the most lines to join, and the deepest brackets."""
    for text, turn_count in [
        ("א a " * 500, 1000),
        ("א\n" * 501 + "a\n" * 499, 2),
        ("(" * 62 + "א " + "(a) " * 468 + ")" * 62, 2),
    ]:
        for review in ann("reviews/mine"):
            ann("reviews/delete", seen=review)
        for _ in range(20):
            publish(ann, admin, text, [True] * len(text.split()), "Ann")
        shown = new_caller()("wall/page", wanted=1)["testimonials"]
        assert [len(it["quote"]["turns"]) for it in shown] == [turn_count] * 20
        assert on_offer({"search": "a"}) == 20


def publish_largest(log):
    admin, ann = admin_and_customer(log)
    for number in range(len(admin("cautions/list")), 200):
        admin("cautions/add", word=f"w{number}")

    # This has 2,000 characters in 1,000 words, and every other word is cut.
    words = [chr(0x20000 + number) for number in range(999)] + ["ok"]
    ticks = [number % 2 == 1 for number in range(1000)]
    picks = [publish(ann, admin, " ".join(words), ticks, "é" * 100) for _ in range(20)]

    expected = [piece for word in words[1::2] for piece in ("ellipsis", {"word": word})]
    shown = new_caller()("wall/page", wanted=1)["testimonials"]
    assert [it["quote"]["pieces"] for it in shown] == [expected] * 20
    assert len(ann("reviews/mine")) == 20

    def on_desk(asked):
        return check_is_quick(admin, "desk/list", asked, stage=None)["page"]["total"]

    def on_offer(asked):
        return check_is_quick(admin, "offers/search", asked)["total"]

    ask_for_largest(on_desk, words)
    ask_for_largest(on_offer, words[1::2])
    fill_showcases(admin, ann, picks[:12], shown[::-1][:12])
    rewrite_in_both_directions(admin, ann, on_offer)


with running() as log:
    publish_largest(log)
