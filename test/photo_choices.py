#!/usr/bin/env python3
# Changes a photo again while an earlier one is being shrunk or sent. A scene can't, since each of
# its steps waits for the page to finish. This is skipped if there's no Chromium.
import itertools, time
from photo_support import REMOVE, add_controls, fill_in_give_form, givers_tab, submit_until_taken
from support import signed_in, wait_for

FIRST = 50  # A photo is known by its width.


def preview(tab):
    return tab.run("document.querySelector('.preview img')?.naturalWidth ?? null")


def is_told(tab):
    return "couldn't be read as a picture" in tab.texts("body")[0]


# Returns the id of the post that the screen edits, if it does.
def open_screen(tab, screen):
    id = ann.give({"title": "Lamp"}) if screen == "edit" else None
    tab.visit(f"/posts/{id}/edit" if id else "/give")
    add_controls(tab)
    if not id:
        fill_in_give_form(tab)
    tab.run(f"choose('quick', {FIRST})")
    wait_for("the first photo", lambda: preview(tab) == FIRST and tab.has("button.primary:enabled"))
    tab.run("uploads = 0")
    return id


# Takes a step, and waits for it to get as far as it can. Nothing gets past an upload that's held.
def take(tab, step, width):
    is_blocked, stalled, uploads = tab.run("[holds, stalled, uploads]")
    if step == "remove":
        tab.run(f"document.querySelector({REMOVE!r})?.click()")
    elif step == "reopen":
        tab.click("footer [type=button]")
        tab.click("a[href$='/edit']")
    elif step == "post":
        tab.run("holds = true")
        tab.submit()
    else:
        tab.run(f"holds ||= {str(step == 'held').lower()}; choose({step!r}, {width})")

    has_got_there = {
        "slow": lambda: tab.run("stalled") > stalled and tab.has("button.primary:disabled"),
        "quick": lambda: preview(tab) == width,
        "held": lambda: tab.run("uploads") > uploads,
        "post": lambda: tab.run("uploads") > uploads,
        "unreadable": lambda: is_told(tab),
        "remove": lambda: not tab.has(".preview"),
        "reopen": lambda: tab.has(".photo-field"),
    }[step]
    if is_blocked:
        time.sleep(0.6 if step == "remove" else 0.1)  # The page takes two quick presses for one.
    else:
        wait_for(f"the step {step!r}", has_got_there)


# The step at each position chooses a photo of width 100 plus that position. Returns how many were sent.
def check(tab, screen, steps, expected):
    print(screen, *steps, flush=True)
    id = open_screen(tab, screen)
    for position, step in enumerate(steps):
        take(tab, step, 100 + position)

    tab.run("release()")
    if steps[-1] == "unreadable":
        wait_for("the refusal", lambda: is_told(tab))
    time.sleep(0.3)  # Time for an earlier choice to do its harm.
    if "post" not in steps:
        wait_for("the form", lambda: tab.has("button.primary:enabled"))
        wait_for(f"a preview of {expected}", lambda: preview(tab) == expected)
    submit_until_taken(tab)
    id = id or tab.run("location.pathname.split('/')[2]")
    wait_for(f"a saved photo of {expected}", lambda: tab.run(f"sizeOf({id!r})")[0] == expected)
    return tab.run("uploads")


# The last choice wins. A photo that's overtaken while it's being shrunk is as if it was never
# chosen, and so is an unreadable file, once it has overtaken any other.
def check_last_choice_wins(tab, screen, steps):
    last = len(steps) - 1
    kept = [None if step == "remove" else 100 + position for position, step in enumerate(steps)
            if step in ("remove", "quick", "held") or (step, position) == ("slow", last)]
    sent = check(tab, screen, steps, ([FIRST] + kept)[-1])
    assert sent <= len([width for width in kept if width]) + (screen == "give")


def check_large_photo_is_shrunk(tab):
    id = open_screen(tab, "edit")
    tab.run("choose('quick', 8000, 6000)")
    wait_for("the large photo", lambda: tab.run(f"sizeOf({id!r})") == [1_200, 900])


with givers_tab(time_limit=600) as tab:
    ann = signed_in("admin")
    check_large_photo_is_shrunk(tab)
    assert check(tab, "edit", ["held", "remove"], None) == 1
    assert check(tab, "edit", ["slow", "remove"], None) == 0
    assert check(tab, "edit", ["slow", "quick"], 101) == 1
    assert check(tab, "edit", ["slow", "unreadable"], FIRST) == 0
    assert check(tab, "give", ["slow", "quick"], 101) == 1

    choices = ["slow", "quick", "unreadable", "remove"]
    for steps in itertools.product(choices + ["held"], repeat=2):
        check_last_choice_wins(tab, "edit", steps)
    for steps in itertools.product(choices, repeat=2):
        check_last_choice_wins(tab, "give", steps)
    for choice in choices:
        check_last_choice_wins(tab, "edit", ["slow", "reopen", choice])
        check_last_choice_wins(tab, "give", ["post", choice])
    check_last_choice_wins(tab, "edit", ["held", "remove", "quick", "remove"])
