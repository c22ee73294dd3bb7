# What the scripts share: the built server, its callers, and a tab in Chromium.
import contextlib, datetime, json, os, pathlib, re, shutil, socket, subprocess, sys, tempfile, time
import urllib.error, urllib.request, uuid

# `stet test` gives a script its program, a port and a folder. One in slow/ is given just a program.
if "PROGRAM" not in os.environ:
    with socket.create_server(("127.0.0.1", 0)) as free:
        port = free.getsockname()[1]
    os.environ.update(PROGRAM=os.path.abspath(sys.argv[1]), PORT=str(port), URL=f"http://127.0.0.1:{port}")
    folder = tempfile.TemporaryDirectory()
    os.chdir(folder.name)

URL = os.environ["URL"].rstrip("/")
WIDEST = "🪔"
LONGEST_ITEM = {"title": WIDEST * 80, "description": WIDEST * 2_000, "area": WIDEST * 60}
LONGEST_ADDRESS = {"address": WIDEST * 200, "directions": WIDEST * 500}


def wait_for(what, find, seconds=60):
    deadline = time.monotonic() + seconds
    while not (found := find()):
        if time.monotonic() > deadline:
            sys.exit(f"Gave up waiting for {what}.")
        time.sleep(0.02)
    return found


@contextlib.contextmanager
def running(process):
    try:
        yield process
    finally:
        process.terminate()
        process.wait()


# Its data is in the current folder, so a second call restarts it.
@contextlib.contextmanager
def serving():
    settings = {"ADMIN_EMAIL": "admin@example.com", "ADMIN_PASSWORD": "a-password", "SMTP": "log"}
    with running(subprocess.Popen(
            [os.environ["PROGRAM"]], env=os.environ | settings, stderr=open("server.log", "w"))) as server:
        wait_for("the server", is_serving)
        yield server


def is_serving():
    try:
        return urllib.request.urlopen(f"{URL}/healthz").status == 200
    except OSError:
        return False


class Client:
    def __init__(self, name):
        self.name, self.opener = name, urllib.request.build_opener(urllib.request.HTTPCookieProcessor())
        self.login = {"email": f"{name}@example.com", "password": "a-password"}

    def call(self, export, **arguments):
        headers = {"content-type": "application/json", "idempotency-key": str(uuid.uuid4())}
        body = json.dumps(arguments, ensure_ascii=False).encode()
        return json.load(self.opener.open(urllib.request.Request(f"{URL}/_calls/{export}", body, headers)))

    def timed(self, export, **arguments):
        started = time.monotonic()
        reply = self.call(export, **arguments)
        print(f"{export} took {time.monotonic() - started:.3f} s.")
        return reply

    # Returns the status that the call is refused with, if it is.
    def refusal_of(self, export, **arguments):
        try:
            self.call(export, **arguments)
        except urllib.error.HTTPError as refusal:
            return refusal.code

    # Returns the new post's id. It closes in a day, unless `closes_at` gives a time as time.time() does.
    def give(self, item, address={"address": "12 Elm Street"}, closes_at=None):
        closing = datetime.datetime.fromtimestamp(closes_at or time.time() + 86_400, datetime.timezone.utc)
        return self.call("posts/add", new_post={"item": item, "pickup": address},
                         closes_at=closing.isoformat(timespec="seconds"))

    def id_of(self, name):
        return next(it["id"] for it in self.call("people/list") if it["email"] == f"{name}@example.com")


def signed_in(name):
    client = Client(name)
    client.call("account/sign_in", **client.login)
    return client


def joined(name):
    client, log = Client(name), open("server.log", errors="replace")
    start = log.seek(0, os.SEEK_END)

    def mailed_code():
        log.seek(start)
        return re.search(r"mail:   (\S+)\n", log.read())

    client.call("account/join", name=name, **client.login, code=None)
    client.call("account/join", name=name, **client.login, code=wait_for("the code", mailed_code)[1])
    return client


def skip_without_chromium():
    if not shutil.which("chromium"):
        pathlib.Path(os.environ["SKIP_FILE"]).write_text("there's no chromium")
        sys.exit()


# Signs in on the screen at `path`.
@contextlib.contextmanager
def tab_of(name, path):
    # Chromium reads commands from descriptor 3, and replies on 4. It opens only this app's page.
    with running(subprocess.Popen(
            f"exec chromium --headless --no-sandbox --disable-background-networking --user-data-dir=profile-{name}"
            " --remote-debugging-pipe 3<&0 4>&1 </dev/null >browser.log 2>&1",
            shell=True, stdin=subprocess.PIPE, stdout=subprocess.PIPE)) as browser:
        tab = Tab(browser)
        tab.visit(path)
        tab.type("[name=email]", f"{name}@example.com")
        tab.type("[name=password]", "a-password")
        tab.run("window.isOld = true")  # Signing in loads the page again.
        tab.submit()
        tab.wait_for_new_page()
        yield tab


class Tab:
    def __init__(self, browser):
        self.browser, self.last_id, self.session = browser, 0, {}
        target = self.send("Target.createTarget", url="about:blank")
        self.session = self.send("Target.attachToTarget", flatten=True, **target)

    def send(self, method, **params):
        self.last_id += 1
        command = {"id": self.last_id, "method": method, "params": params, **self.session}
        self.browser.stdin.write(json.dumps(command).encode() + b"\0")
        self.browser.stdin.flush()
        while True:
            reply = json.loads(b"".join(iter(lambda: self.browser.stdout.read(1) or b"\0", b"\0")))
            if reply.get("id") == self.last_id:
                return reply.get("result", {})  # There's none while a page is loading.

    def run(self, script):
        reply = self.send("Runtime.evaluate", expression=script, returnByValue=True, awaitPromise=True)
        assert "exceptionDetails" not in reply, reply
        return reply.get("result", {}).get("value")

    def has(self, selector):
        return self.run(f"document.querySelector({selector!r}) !== null")

    def texts(self, selector):
        return self.run(f"[...document.querySelectorAll({selector!r})].map(it => it.textContent.trim())")

    def wait_to_show(self, selector, texts):
        wait_for(f"{selector} to show {texts}", lambda: self.texts(selector) == texts)

    def visit(self, path):
        self.run("window.isOld = true")
        self.send("Page.navigate", url=URL + path)
        self.wait_for_new_page()

    def wait_for_new_page(self):
        wait_for("a new page", lambda: self.run("!window.isOld && document.querySelector('h1') !== null"))

    def type(self, selector, text):
        wait_for(selector, lambda: self.has(selector))
        self.run(f"document.querySelector({selector!r}).focus()")
        self.send("Input.insertText", text=text)

    def click(self, selector):
        wait_for(selector, lambda: self.has(selector))
        self.run(f"document.querySelector({selector!r}).click()")

    def submit(self):
        self.run("document.querySelector('form button.primary')?.click()")
