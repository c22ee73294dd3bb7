#!/usr/bin/env python3
# Submits each form while its photo is being shrunk, as can happen on a slow phone. A scene can't,
# since each of its steps waits for the page to finish. This is skipped if there's no Chromium.
import pathlib, time
from photo_support import REMOVE, add_controls, fill_in_give_form, givers_tab, submit_until_taken
from support import wait_for

PHOTO = list((pathlib.Path(__file__).parent / "samples/lamp.png").read_bytes())


def submit_while_shrinking(tab):
    add_controls(tab)
    tab.run(f"drop('slow', new Uint8Array({PHOTO}))")
    wait_for("the shrinking to stall", lambda: tab.run("stalled"))
    tab.submit()
    time.sleep(1)
    tab.run("release()")
    submit_until_taken(tab)
    wait_for("the post's photo", lambda: tab.has(".post .picture img"))


with givers_tab(time_limit=180) as tab:
    fill_in_give_form(tab)
    submit_while_shrinking(tab)

    tab.click("a[href$='/edit']")
    tab.click(REMOVE)
    wait_for("the photo to go", lambda: not tab.has(".preview"))
    submit_while_shrinking(tab)
