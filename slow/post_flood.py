#!/usr/bin/env python3
# 100 accounts each make their full share of the longest posts, and an organizer cleans up. It takes
# a few minutes, and needs Chromium. Run `stet build` and then `slow/post_flood.py tmp/main`.
import pathlib, sys
from concurrent.futures import ThreadPoolExecutor

sys.path.append(str(pathlib.Path(__file__).resolve().parent.parent / "test"))
from support import LONGEST_ITEM, joined, serving, signed_in, tab_of, wait_for


def check_lamp_is_first(tab):
    tab.visit("/")  # Signing in leads here, and the error page has no tabs.
    assert tab.texts("h1") == ["Looking for a good home"], tab.texts("h1")
    tab.click("nav [href='/organize']")
    tab.wait_to_show("h1", ["Organize"])
    assert tab.texts("article:first-of-type :is(h2, .note, button)") == ["Lamp", "bo: It sparks", "Keep", "Remove"]


def wait_for_total(tab, total):
    wait_for(f"a table of {total}", lambda: f" of {total}" in tab.texts("main")[0])


with serving(), ThreadPoolExecutor(8) as pool:
    admin, ann, bo, cy, olga = signed_in("admin"), joined("ann"), joined("bo"), joined("cy"), joined("olga")
    admin.call("people/set_role", id=admin.id_of("olga"), role="organizer")
    olga = signed_in("olga")
    lamp = ann.give({"title": "Lamp"})
    bo.call("moderation/report", id=lamp, reason="It sparks")

    flooders = [joined(f"flooder{i}") for i in range(100)]
    flood = sorted(sum(pool.map(lambda it: [it.give(LONGEST_ITEM) for _ in range(300)], flooders), []))
    newest = f"a[href='/posts/{flood[-1]}']"

    with tab_of("olga", "/") as tab:
        check_lamp_is_first(tab)
        tab.click("[role=tab]:last-of-type")
        wait_for_total(tab, "30,001")
        assert tab.has(f"tbody tr:first-child {newest}")

        # Both lists open while the reports are still pouring in, and afterward.
        reporting = pool.map(lambda id: cy.call("moderation/report", id=id, reason="spam"), flood)
        check_lamp_is_first(tab)
        tab.click("[role=tab]:last-of-type")
        wait_for_total(tab, "30,001")
        assert olga.call("activity/to_do")["reports"] < 30_001
        list(reporting)
        check_lamp_is_first(tab)
        assert tab.texts(".count") == ["30001"]
        tab.click("[aria-label='Page 3,001'], [aria-label='Page 3001']")
        tab.click(f"article:has({newest}) button.danger")
        tab.type("dialog textarea", "Spam")
        tab.click("dialog button.primary")
        tab.wait_to_show(".count", ["30000"])
        assert bo.refusal_of("moderation/reported") == bo.refusal_of("moderation/all_posts") == 403

    for flooder in flooders:
        olga.call("people/set_disabled", id=olga.id_of(flooder.name), is_disabled=True)

with serving(), tab_of("admin", "/") as tab:
    check_lamp_is_first(tab)
    tab.click("[role=tab]:last-of-type")
    wait_for_total(tab, "30,001")
    tab.click("[aria-label='Filter by Status']")
    tab.click("[popover] input[type=checkbox]")
    tab.wait_to_show("td a, td .badge", ["Lamp", "Taking requests"])
    tab.click("[role=tab]:first-of-type")
    tab.click("[aria-label='Keep Lamp']")
    tab.wait_to_show(".empty", ["No reports are waiting."])
