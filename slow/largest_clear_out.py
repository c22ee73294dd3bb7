#!/usr/bin/env python3
# Offers a full share of the longest posts at once, with 200 neighbors in each line, while the
# first of them leaves and rejoins. It takes an hour, since no post closes sooner.
# Run `stet build` and then `slow/largest_clear_out.py tmp/main`.
import collections, pathlib, sys, time
from concurrent.futures import ThreadPoolExecutor

sys.path.append(str(pathlib.Path(__file__).resolve().parent.parent / "test"))
from support import LONGEST_ADDRESS, LONGEST_ITEM, joined, serving, wait_for

POSTS, ASKERS = 300, 200


def offer_emails():
    return open("server.log", errors="replace").read().count("You've been offered something: ")


with serving():
    ann, askers = joined("ann"), [joined(f"asker{i}") for i in range(ASKERS)]
    closing = time.time() + 3_660
    ids = [ann.give(LONGEST_ITEM, LONGEST_ADDRESS, closes_at=closing) for _ in range(POSTS)]

    def ask_for_all(asker):
        for id in ids:
            asker.call("requests/ask", id=id, seen={"item": LONGEST_ITEM}, note="")

    list(ThreadPoolExecutor(8).map(ask_for_all, askers))
    askers[0].call("stars/place", id=ids[0], seen=None)
    time.sleep(closing - time.time())
    wait_for("closing", lambda: ann.call("activity/to_do")["giveaways"] == POSTS, seconds=120)

    assert len(ann.timed("activity/my_giveaways")) == POSTS
    assert len(askers[0].timed("activity/my_requests")) == POSTS
    assert len(ann.timed("askers/line", id=ids[0])) == ASKERS
    for asker in askers[:-1]:
        asker.call("offers/pass", id=ids[0], seen="waiting")
    askers[-1].timed("offers/pass", id=ids[0], seen="waiting")
    for asker in askers[2:]:
        asker.call("rejoining/rejoin", id=ids[0], seen=None)
    askers[1].timed("rejoining/rejoin", id=ids[0], seen=None)
    shown = ann.timed("clear_out/preview")
    ann.timed("clear_out/confirm", seen=[proposal["pairing"] for proposal in shown])

    offered = {row["post"]["id"]: row["neighbor"]
               for row in ann.call("activity/my_giveaways") if row["status"] == "offered"}
    assert offered == {proposal["pairing"]["post_id"]: proposal["name"] for proposal in shown}
    shares = collections.Counter(offered.values())
    assert len(offered) == POSTS and len(shares) == ASKERS and max(shares.values()) == 2

    askers[0].timed("rejoining/rejoin", id=ids[0], seen=None)
    assert askers[0].timed("requests/mine", id=ids[0])["ahead"] == 1
    assert askers[0].call("stars/mine")["post_id"] == ids[0]
    wait_for("the emails", lambda: offer_emails() == POSTS, seconds=120)
