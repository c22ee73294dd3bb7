#!/usr/bin/env python3
# Submits each form while its photo is being shrunk, as can happen on a slow phone. A scene can't,
# since each of its steps waits for the page to finish. This is skipped if there's no Chromium.
import base64, pathlib, signal, sys, time
from support import serving, skip_without_chromium, tab_of, wait_for

PHOTO = base64.b64encode((pathlib.Path(__file__).parent / "samples/lamp.png").read_bytes()).decode()


def submit_while_shrinking(tab):
    tab.run("""{
      const decode = createImageBitmap, gate = new Promise(open => window.finishShrinking = open)
      window.createImageBitmap = file => gate.then(() => decode(file))
      const dataTransfer = new DataTransfer()
      dataTransfer.items.add(new File([Uint8Array.from(atob('%s'), c => c.charCodeAt(0))], 'a.png'))
      document.querySelector('.photo-field')
        .dispatchEvent(new DragEvent('drop', { dataTransfer, bubbles: true, cancelable: true }))
    }""" % PHOTO)
    time.sleep(0.5)
    tab.submit()
    time.sleep(1)
    tab.run("finishShrinking()")

    # The form may have turned that press away, so this presses again until it takes one.
    wait_for("the post", lambda: tab.has(".post") or tab.submit())
    wait_for("the post's photo", lambda: tab.has(".post .picture img"))


skip_without_chromium()
signal.signal(signal.SIGALRM, lambda *_: sys.exit("This took too long."))
signal.alarm(180)
with serving(), tab_of("admin", "/give") as tab:
    tab.type(".post-form input", "Lamp")
    tab.type("[autocomplete=street-address]", "12 Elm Street")
    submit_while_shrinking(tab)

    tab.click("a[href$='/edit']")
    tab.click(".photo-field .ghost")
    wait_for("the photo to go", lambda: not tab.has(".preview"))
    submit_while_shrinking(tab)
