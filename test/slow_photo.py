#!/usr/bin/env python3
# Submits each form while its photo is being shrunk, as can happen on a slow phone. A scene can't,
# since each of its steps waits for the page to finish. This is skipped if there's no Chromium.
import base64, json, os, pathlib, shutil, signal, subprocess, sys, time, urllib.request

if not shutil.which("chromium"):
    pathlib.Path(os.environ["SKIP_FILE"]).write_text("there's no chromium")
    sys.exit()

URL = os.environ["URL"].rstrip("/")
PHOTO = base64.b64encode((pathlib.Path(__file__).parent / "samples/lamp.png").read_bytes()).decode()


class Tab:
    def __init__(self, browser):
        self.browser, self.last_id, self.session = browser, 0, {}
        target = self.send("Target.createTarget", url="about:blank")
        self.session = self.send("Target.attachToTarget", flatten=True, **target)

    def send(self, method, **params):
        self.last_id += 1
        command = {"id": self.last_id, "method": method, "params": params, **self.session}
        self.browser.stdin.write(json.dumps(command).encode() + b"\0")
        self.browser.stdin.flush()
        while True:
            reply = json.loads(b"".join(iter(lambda: self.browser.stdout.read(1) or b"\0", b"\0")))
            if reply.get("id") == self.last_id:
                return reply.get("result", {})  # There's none while a page is loading.

    def run(self, script):
        reply = self.send("Runtime.evaluate", expression=script)
        assert "exceptionDetails" not in reply, reply
        return reply.get("result", {}).get("value")

    def has(self, selector):
        return self.run(f"document.querySelector({selector!r}) !== null")

    def type(self, selector, text):
        wait_for(selector, lambda: self.has(selector))
        self.run(f"document.querySelector({selector!r}).focus()")
        self.send("Input.insertText", text=text)

    def click(self, selector):
        wait_for(selector, lambda: self.has(selector))
        self.run(f"document.querySelector({selector!r}).click()")

    def submit(self):
        self.run("document.querySelector('form button.primary')?.click()")


def wait_for(what, is_ready):
    deadline = time.monotonic() + 30
    while not is_ready():
        if time.monotonic() > deadline:
            sys.exit(f"Gave up waiting for {what}.")
        time.sleep(0.1)


def is_serving():
    try:
        return urllib.request.urlopen(f"{URL}/healthz").status == 200
    except OSError:
        return False


def submit_while_shrinking(tab):
    tab.run("""{
      const decode = createImageBitmap, gate = new Promise(open => window.finishShrinking = open)
      window.createImageBitmap = file => gate.then(() => decode(file))
      const dataTransfer = new DataTransfer()
      dataTransfer.items.add(new File([Uint8Array.from(atob('%s'), c => c.charCodeAt(0))], 'a.png'))
      document.querySelector('.photo-field')
        .dispatchEvent(new DragEvent('drop', { dataTransfer, bubbles: true, cancelable: true }))
    }""" % PHOTO)
    time.sleep(0.5)
    tab.submit()
    time.sleep(1)
    tab.run("finishShrinking()")

    # The form may have turned that press away, so this presses again until it takes one.
    wait_for("the post", lambda: tab.has(".post") or tab.submit())
    wait_for("the post's photo", lambda: tab.has(".post .picture img"))


def play(tab):
    tab.send("Page.navigate", url=f"{URL}/give")
    tab.type("[name=email]", "ann@example.com")
    tab.type("[name=password]", "a-password")
    tab.submit()
    tab.type(".post-form input", "Lamp")
    tab.type("[autocomplete=street-address]", "12 Elm Street")
    submit_while_shrinking(tab)

    tab.click("a[href$='/edit']")
    tab.click(".photo-field .ghost")
    wait_for("the photo to go", lambda: not tab.has(".preview"))
    submit_while_shrinking(tab)


signal.signal(signal.SIGALRM, lambda *_: sys.exit("This took too long."))
signal.alarm(180)
settings = {"ADMIN_EMAIL": "ann@example.com", "ADMIN_PASSWORD": "a-password", "SMTP": "log"}
server = subprocess.Popen(
    [os.environ["PROGRAM"]], env=os.environ | settings, stderr=open("server.log", "w"))

# Chromium reads commands from descriptor 3, and replies on 4. It opens only this app's page.
browser = subprocess.Popen(
    "exec chromium --headless --no-sandbox --disable-background-networking --user-data-dir=profile"
    " --remote-debugging-pipe 3<&0 4>&1 </dev/null >browser.log 2>&1",
    shell=True, stdin=subprocess.PIPE, stdout=subprocess.PIPE)
try:
    wait_for("the server", is_serving)
    play(Tab(browser))
finally:
    for process in (browser, server):
        process.terminate()
        process.wait()
