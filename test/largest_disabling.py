#!/usr/bin/env python3
# Disables a neighbor who has made their full share of the longest posts, each asked for and reported.
from support import LONGEST_ADDRESS, LONGEST_ITEM, WIDEST, joined, serving, signed_in

with serving():
    admin, ann = signed_in("admin"), joined("ann")
    for _ in range(300):
        id = ann.give(LONGEST_ITEM, LONGEST_ADDRESS)
        admin.call("requests/ask", id=id, seen={"item": LONGEST_ITEM}, note=WIDEST * 500)
        admin.call("moderation/report", id=id, reason=WIDEST * 300)

    assert admin.call("activity/to_do")["reports"] == 300
    admin.timed("people/set_disabled", id=admin.id_of("ann"), is_disabled=True)

    listed = admin.call("moderation/all_posts", query={"page_size": 1_000})["rows"]
    assert [post["status"] for post in listed] == ["removed"] * 300
    assert [row["standing"] for row in admin.call("activity/my_requests")] == ["called_off"] * 300
    assert admin.call("moderation/reported")["posts"] == []
